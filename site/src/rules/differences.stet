// How many of his suppers and cards a copy has differently, going only by what he entered.
import ./diary { Diary }
import ./dish { Dish }
import ./recipe { Recipe }
import ./supper { Supper }

pub fn count_suppers(his: Diary, other: Diary) -> Int {
  versions = other.suppers.group_by(it => it.id)
  his.suppers.count(
    own => versions.get(own.id) is some(found) and found.any(it => entered(it) != entered(own))
  )
}

pub fn count_cards(his: Diary, other: Diary) -> Int {
  his.cards.count(
    own => other.cards.any(it => it.dish.id == own.dish.id and ticked(it) != ticked(own))
  )
}

// The page fills in a supper's name and skills from its dish.
fn entered(supper: Supper) -> Supper { Supper { ..supper, dish_name: "", skills: [] } }

// He ticks a card's skills, and doesn't choose their order.
fn ticked(card: Recipe) -> Recipe {
  Recipe { ..card, dish: Dish { ..card.dish, skills: card.dish.new_skills([]) } }
}
