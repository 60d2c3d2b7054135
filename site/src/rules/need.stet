// What a dish asks him to buy.
import json { Json }
import ../book/ingredients
import ../book/things { Thing }
import ./card { is_in_book }
import ./recipe { Recipe }

// A line is known by its words, so it's the same line when another is put above it. If a card has
// several `alike`, this is the `nth`, and adding or removing one makes them all new lines.
pub data CardLine is Json { card_id: Text, words: Text, nth: Int, alike: Int }

// Each of these has one row on the list.
pub type Item = thing(Thing) | line(CardLine)

pub Item is Json

pub data Need is Json { dish_id: Text, item: Item, amount: Text = "" }

pub fn Item.label(self) -> Str {
  match self {
    :thing(thing) => thing.label
    :line(line) => line.words
  }
}

pub fn needs_of(recipe: Recipe) -> List<Need> {
  claim every need in result { need.dish_id == recipe.dish.id }

  if is_in_book(recipe.dish.id) { book_needs(recipe) } else { card_needs(recipe) }
}

fn book_needs(recipe: Recipe) -> List<Need> {
  recipe.ingredients
    .flat_map(line => ingredients.things_in(line))
    .map(((thing, amount)) => Need { dish_id: recipe.dish.id, item: :thing(thing), amount })
}

pub fn card_needs(card: Recipe) -> List<Need> {
  // Every line is there, as it's written and in its order.
  claim result.size == card.ingredients.size
  claim every at, need in result {
    need.dish_id == card.dish.id
      and need.item is :line(line)
      and line.card_id == card.dish.id
      and line.words == card.ingredients[at]
  }

  lines = card.ingredients
  List.filled_by(lines.size, at => {
    words = lines[at]
    nth = lines[..at].count(it => it == words)
    line = CardLine { card_id: card.dish.id, words, nth, alike: lines.count(it => it == words) }
    Need { dish_id: card.dish.id, item: :line(line) }
  })
}
