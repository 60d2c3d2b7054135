// A form can stand open for days, while another tab changes the same supper or card. So a
// correction is made only of the parts that differ from those that the form `opened` with.
import ./diary { Diary }
import ./dish { Dish }
import ./recipe { Recipe }
import ./supper { Supper }

fn newest<T: Equal + Copy>(opened: T, edited: T, saved: T) -> T {
  if edited == opened { saved } else { edited }
}

pub fn supper_for(current: Diary, opened: Supper?, edited: Supper) -> Supper {
  was = opened else return edited
  saved = current.suppers.first_where(it => it.id == edited.id) else return edited
  made = if edited.dish_id == was.dish_id { saved } else { edited }
  outcome = newest(was.outcome, edited.outcome, saved.outcome)
  blamed = newest(was.trouble, edited.trouble, saved.trouble)

  Supper {
    ..made,
    day: newest(was.day, edited.day, saved.day),
    outcome,
    // One tab may have blamed a skill, and the other changed the dish or how it went.
    trouble: if outcome == :well { none } else { made.skills.first_where(it => it == blamed) },
    note: newest(was.note, edited.note, saved.note),
  }
}

pub fn card_for(current: Diary, opened: Recipe, edited: Recipe) -> Recipe {
  saved = current.cards.first_where(it => it.dish.id == edited.dish.id) else return edited

  Recipe {
    dish: Dish {
      id: edited.dish.id,
      name: newest(opened.dish.name, edited.dish.name, saved.dish.name),
      skills: newest(opened.dish.skills, edited.dish.skills, saved.dish.skills),
    },
    picture: newest(opened.picture, edited.picture, saved.picture),
    takes: newest(opened.takes, edited.takes, saved.takes),
    author: newest(opened.author, edited.author, saved.author),
    ingredients: newest(opened.ingredients, edited.ingredients, saved.ingredients),
    method: newest(opened.method, edited.method, saved.method),
  }
}
