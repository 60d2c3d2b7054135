// What a dish asks him to buy.
import json { Json }
import ../book/ingredients
import ../book/things { Thing }
import ./card { is_in_book }
import ./recipe { Recipe }

// A line is known by its words, so it's the same line when another is put above it. If a card has
// several `alike`, this is the `nth`, and adding or removing one makes them all new lines.
pub data CardLine is Json { card_id: Text, words: Text, nth: Int, alike: Int }

// Each of these has one row on the list.
pub type Item = thing(Thing) | line(CardLine)

pub Item is Json

pub data Need is Json { dish_id: Text, item: Item, amount: Text = "" }

pub fn Item.label(self) -> Str {
  match self {
    :thing(thing) => thing.label
    :line(line) => line.words
  }
}

pub fn needs_of(recipe: Recipe) -> List<Need> {
  claim every need in result { need.dish_id == recipe.dish.id }

  // A card's words are never taken for one of the book's things.
  claim every need in result { (need.item is :thing(_)) == is_in_book(recipe.dish.id) }

  // No ingredient is left out.
  claim if is_in_book(recipe.dish.id) {
    every line in recipe.ingredients {
      every it in ingredients.things_in(line) {
        result.has(Need { dish_id: recipe.dish.id, item: :thing(it.0), amount: it.1 })
      }
    }
  } else {
    result == card_needs(recipe)
  }

  if is_in_book(recipe.dish.id) { book_needs(recipe) } else { card_needs(recipe) }
}

pub fn needs_of_all(recipes: [Recipe]) -> List<Need> {
  claim every need: Need {
    result.has(need) == any recipe in recipes { needs_of(recipe).has(need) }
  }

  recipes.flat_map(recipe => needs_of(recipe))
}

fn book_needs(recipe: Recipe) -> List<Need> {
  recipe.ingredients
    .flat_map(line => ingredients.things_in(line))
    .map(((thing, amount)) => Need { dish_id: recipe.dish.id, item: :thing(thing), amount })
}

fn card_needs(card: Recipe) -> List<Need> {
  // Every line is there, as it's written and in its order.
  claim result.size == card.ingredients.size
  claim every at, need in result {
    need.dish_id == card.dish.id
      and need.item is :line(line)
      and line.card_id == card.dish.id
      and line.words == card.ingredients[at]
  }

  lines = card.ingredients
  List.filled_by(lines.size, at => {
    words = lines[at]
    nth = lines[..at].count(it => it == words)
    line = CardLine { card_id: card.dish.id, words, nth, alike: lines.count(it => it == words) }
    Need { dish_id: card.dish.id, item: :line(line) }
  })
}

// A tick stands while its need is `on_plan`, and no need for its item is `to_buy` and unticked.
pub fn ticks_that_stand(ticks: [Need], on_plan: [Need], to_buy: [Need]) -> List<Need> {
  claim every need: Need {
    result.has(need)
      == (ticks.has(need)
        and on_plan.has(need)
        and every other in to_buy { other.item != need.item or ticks.has(other) })
  }

  (covered, planned) = (Set.of(ticks), Set.of(on_plan))
  unticked = Set.of(to_buy.filter(need => not covered.has(need)).map(need => need.item))
  ticks.filter(need => planned.has(need) and not unticked.has(need.item))
}
