// The dishes that he means to make next, in order. He may have bought the food for them, so they
// aren't worked out afresh as the suggestions are.
import json { Json }
import time { Date }
import ./dish { Dish }
import ./recipe { Recipe, find_recipe }
import ./skill { Skill }

pub const fewest_suppers = 2
pub const most_suppers = 7

pub type SupperCount = Int where fewest_suppers <= it <= most_suppers

// `day` is when it was planned, and not when he'll make it.
pub data Planned is Json { dish_id: Text, day: Date }

pub spec fn is_sound_plan(plan: [Planned]) -> Bool {
  plan.size <= 7 and every later in 0..plan.size {
    every earlier in 0..later { plan[earlier].dish_id != plan[later].dish_id }
  }
}

pub fn is_planned(plan: [Planned], dish_id: Str) -> Bool { plan.any(it => it.dish_id == dish_id) }

// Adds `offered` dishes until the plan has `count`, or they run out. `recipes` has every dish.
pub fn top_up(
  edit plan: List<Planned>,
  count: SupperCount,
  offered: [Dish],
  recipes: [Recipe],
  shown: [Skill],
  today: Date,
) {
  claim plan.starts_with(old plan) and plan.size <= max(count, (old plan).size)
  claim if is_sound_plan(old plan) { is_sound_plan(plan) }
  claim plan.size >= count or every dish in offered { is_planned(plan, dish.id) }
  claim every at in (old plan).size..plan.size {
    plan[at].day == today and any dish in offered { dish.id == plan[at].dish_id }
  }

  while plan.size < count {
    follows_a_new_skill = plan.last() is some(last)
      and find_recipe(recipes, last.dish_id) is some(before)
      and not before.dish.new_skills(shown).is_empty()
    dish = next_dish(plan, offered, shown, follows_a_new_skill) else return
    plan.push(Planned { dish_id: dish.id, day: today })
  }
}

// The first unplanned dish that's `offered`, or after a new skill the first with nothing new.
fn next_dish(plan: [Planned], offered: [Dish], shown: [Skill], follows_a_new_skill: Bool) -> Dish? {
  claim if result is some(dish) {
    offered.has(dish) and not is_planned(plan, dish.id)
  } else {
    every dish in offered { is_planned(plan, dish.id) }
  }

  unplanned = offered.filter(dish => not is_planned(plan, dish.id))
  if not follows_a_new_skill { return unplanned.first() }
  unplanned.first_where(dish => dish.new_skills(shown).is_empty()) else try unplanned.first()
}
