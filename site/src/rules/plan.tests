import json
import ../book/book
import ./diary { Diary }
import ./examples { dish_of, february, made }
import ./recipe { Recipe }
import ./supper { Outcome, Supper }

fn from_book(id: Str) -> Dish {
  book.dishes.first_where(it => it.id == id) else panic("that isn't in the book")
}

const eggs = from_book("boiled-eggs")
const scones = Recipe { dish: dish_of("scones", [:oven]) }

// Once he has shown boiling, only the spaghetti and the eggs have nothing new. The soup has two
// new skills.
const order: List<Text> = [
  "tomato-soup", "chopped-salad", "baked-potato", "ham-and-mash", "buttered-spaghetti",
  "boiled-eggs",
]

// These are planned on February 10.
fn diary_with_plan(count: SupperCount) -> Diary {
  var diary = Diary()
  diary.write(made(1, eggs), february(1))
  diary.plan_suppers(count, order, february(10))
  diary
}

fn ids(diary: Diary) -> List<Text> { diary.plan.map(it => it.dish_id) }

test "a new skill is followed by nothing new, while there is such a dish" {
  expect ids(diary_with_plan(7))
    == ["chopped-salad", "buttered-spaghetti", "baked-potato", "boiled-eggs", "ham-and-mash"]
}

test "topping up moves nothing, and goes on from the dish that's last" {
  var diary = diary_with_plan(3)
  diary.plan_suppers(2, order, february(11))
  expect diary == diary_with_plan(3)
  diary.plan_suppers(4, order, february(11))
  expect diary.plan
    == diary_with_plan(3).plan + [Planned { dish_id: "boiled-eggs", day: february(11) }]
}

test "a new supper takes its dish off, however it went, unless it's from before the plan" {
  (day, stays) = each((9, true), (10, false), (11, false))
  var diary = diary_with_plan(4)
  diary.write(made(day, eggs, outcome: Outcome.all[each(0..3)]), february(12))
  expect ids(diary) == ids(diary_with_plan(if stays { 4 } else { 3 }))
}

test "neither a correction nor a copy's supper takes a dish off" {
  var diary = diary_with_plan(4), other = diary_with_plan(7)
  diary.write(Supper { ..made(1, eggs), day: february(11) }, february(12))
  other.write(made(12, eggs), february(12))
  _ = diary.bring_in(other, february(12))
  expect diary.suppers.size == 2 and diary.plan == diary_with_plan(4).plan
}

test "a swap keeps the place, and the dish counts as planned that day" {
  var diary = diary_with_plan(3)
  diary.swap("buttered-spaghetti", "boiled-eggs", february(12))
  diary.write(made(11, eggs), february(12))
  expect ids(diary) == ["chopped-salad", "boiled-eggs", "baked-potato"]
}

test "no swap brings in a dish that's planned, out of reach or gone, or replaces one that has left" {
  (planned_id, dish_id) = each(
    ("chopped-salad", "baked-potato"),
    ("chopped-salad", "tomato-soup"),
    ("chopped-salad", "scones"),
    ("omelet", "boiled-eggs"),
  )
  var diary = diary_with_plan(3)
  diary.swap(planned_id, dish_id, february(12))
  expect diary == diary_with_plan(3)
}

test "a dish that's taken off leaves, and so does a card that's removed" {
  var diary = diary_with_plan(4)
  diary.save_card(scones)
  diary.swap("baked-potato", "scones", february(10))
  diary.take_off("chopped-salad")
  expect ids(diary) == ["buttered-spaghetti", "scones", "boiled-eggs"]
  diary.remove_card("scones")
  expect ids(diary) == ["buttered-spaghetti", "boiled-eggs"]
}

test "an old diary opens with no plan, and its card with no skills isn't planned" {
  text = `{"suppers": [], "cards": [{"dish": {"id": "trifle", "name": "Trifle", "skills": []}}]}`
  var diary = json.decode<Diary>(text)
  expect diary.plan.is_empty()
  diary.plan_suppers(2, ["trifle", "boiled-eggs"], february(1))
  expect ids(diary) == ["boiled-eggs"]
}
