// A planned dish as it's shown. Only its id is saved, so the rest is always current.
import time { Date }
import ./diary { Diary }
import ./history
import ./progress
import ./recipe { Recipe }
import ./skill { Skill }
import ./suggest { is_ready_for }
import ./supper { Supper }

// Only this module can make a Place, so whatever the page shows as one came from `places`.
pub type Place {
  pub readonly recipe: Recipe,
  pub readonly new_skills: List<Skill>,
  // It's marked "Not yet".
  pub readonly is_waiting: Bool,
  pub readonly last_noted: Supper?,
}

pub fn places(diary: Diary, today: Date) -> List<Place> {
  claim result.map(place => place.recipe) == diary.planned_recipes()

  // A dish is marked exactly when it's out of reach, and he's told what's new in it.
  claim every place in result {
    place.is_waiting == not is_ready_for(place.recipe.dish, diary.suppers)
  }

  claim every place in result {
    every skill: Skill {
      place.new_skills.has(skill)
        == (place.recipe.dish.skills.has(skill) and not progress.has_shown(diary.suppers, skill))
    }
  }

  // His last note comes with it, even while it waits.
  claim every place in result {
    history.is_last_noted(
      place.last_noted, diary.suppers, diary.behind, place.recipe.dish.id, today,
    )
  }

  shown = progress.shown_skills(diary.suppers)
  diary.planned_recipes().map(recipe => Place {
    recipe,
    new_skills: recipe.dish.new_skills(shown),
    is_waiting: not recipe.dish.can_be_offered(shown),
    last_noted: history.last_noted(diary.suppers, diary.behind, recipe.dish.id, today),
  })
}
