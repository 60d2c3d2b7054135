import ./book

// These say nothing of what to buy, or how much.
const idle_words: List<Text> = [
  "a", "an", "and", "of", "each", "one", "whole", "soft", "cold", "cooked", "frozen", "grated",
]

fn singular(word: Str) -> Text {
  if word.ends_with("oes") { return word[..word.size - 2] }
  word.strip_suffix("s") else word
}

fn telling_words(text: Str) -> List<Text> {
  words = text.lower_ascii().replace(",", "").split(' ').list().map(word => singular(word))
  Set.of(words.filter(word => word != "" and not idle_words.has(word))).keys().sorted()
}

test "each line in the book comes to things and amounts with just that line's words" {
  for line in book.recipes.flat_map(recipe => recipe.ingredients) {
    listed = things_in(line).map(((thing, amount)) => "{amount} {thing.label}")
    expect telling_words(listed.join(" ")) == telling_words(line)
  }
}

test "where a line has several things, each has the amount that stands before it" {
  for line in book.recipes.flat_map(recipe => recipe.ingredients) {
    things = things_in(line)
    if things.size == 1 or line.contains(" each ") { continue }
    expect things.map(((thing, amount)) => telling_words("{amount} {thing.label}"))
      == line.replace(" and ", ",").split(',').list().map(part => telling_words(part))
  }
}

test "no recipe names a thing twice, and no thing is unused or has another's name" {
  var used = Set<Thing>()
  for recipe in book.recipes {
    things = recipe.ingredients.flat_map(line => things_in(line)).map(it => it.0)
    expect Set.of(things).size == things.size > 0
    for thing in things { used.add(thing) }
  }

  expect Set.of(used.keys().map(thing => Text(thing.label))).size == Thing.all.size
}
