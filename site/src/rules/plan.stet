// The dishes that he means to make next, in order. He may have bought the food for them, so they
// aren't worked out afresh as the suggestions are.
import json { Json }
import time { Date }
import ./dish { Dish }
import ./skill { Skill }

pub const fewest_suppers = 2
pub const most_suppers = 7

pub type SupperCount = Int where fewest_suppers <= it <= most_suppers

// `day` is when it was planned, and not when he'll make it.
pub data Planned is Json { dish_id: Text, day: Date }

pub spec fn is_sound_plan(plan: [Planned]) -> Bool {
  plan.size <= 7 and every later in 0..plan.size {
    every earlier in 0..later { plan[earlier].dish_id != plan[later].dish_id }
  }
}

pub fn is_planned(plan: [Planned], dish_id: Str) -> Bool { plan.any(it => it.dish_id == dish_id) }

// The first unplanned dish that's `offered`, or after a new skill the first with nothing new.
pub fn next_dish(
  plan: [Planned],
  offered: [Dish],
  shown: [Skill],
  follows_a_new_skill: Bool,
) -> Dish? {
  claim if result is some(dish) {
    offered.has(dish) and not is_planned(plan, dish.id)
  } else {
    every dish in offered { is_planned(plan, dish.id) }
  }

  unplanned = offered.filter(dish => not is_planned(plan, dish.id))
  if not follows_a_new_skill { return unplanned.first() }
  unplanned.first_where(dish => dish.new_skills(shown).is_empty()) else try unplanned.first()
}
