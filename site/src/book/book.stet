// The recipes that the page comes with. Saved suppers refer to them by id, so an id must never
// change.
import ../rules/dish { Dish }
import ../rules/recipe { Recipe }
import ../rules/skill { Skill }
import ./bigger_dishes
import ./first_dishes
import ./second_dishes

pub const recipes: List<Recipe> =
  first_dishes.recipes + second_dishes.recipes + bigger_dishes.recipes

pub const dishes: List<Dish> = recipes.map(recipe => recipe.dish)

test "no two dishes share an id or a name" {
  expect Set.of(dishes.map(dish => dish.id)).size == dishes.size
  expect Set.of(dishes.map(dish => dish.name)).size == dishes.size
}

test "every dish is tagged with skills, and names each once" {
  for it in dishes { expect 1 <= it.skills.size == Set.of(it.skills).size }
}

test "every skill can be reached by the second supper" (skill: Skill) {
  first_skills = dishes.filter(dish => dish.skills.size == 1).map(dish => dish.skills[0])
  expect dishes.any(
    dish => dish.skills.has(skill) and dish.skills.size <= 2 and dish.is_within_reach(first_skills)
  )
}
