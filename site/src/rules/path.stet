// Lays out easier dishes that lead to one that he misses, a skill at a time.
import ../book/book
import ./dish { Dish }
import ./distance { Distances, cost_of }
import ./skill { Skill }

pub data Step { dish: Dish, teaches: Skill }

spec fn is_known_by(skill: Skill, shown: [Skill], steps: [Step], count: Int) -> Bool {
  shown.has(skill) or any earlier in 0..count { steps[earlier].teaches == skill }
}

// Each step needs exactly one skill that he hasn't shown and no earlier step has taught, and that's
// the skill it's said to teach.
spec fn adds_one_skill_each(steps: [Step], shown: [Skill]) -> Bool {
  every at in 0..steps.size {
    every skill: Skill {
      (skill == steps[at].teaches)
        == (steps[at].dish.skills.has(skill) and not is_known_by(skill, shown, steps, at))
    }
  }
}

// Some skills are in no dish by themselves, so the way to a two-skill goal may need another such.
spec fn is_easier(step: Dish, goal: Dish) -> Bool {
  step.skills.size < goal.skills.size or (step.skills.size == 2 and goal.skills.size == 2)
}

// The skill is in a dish by itself, or with one other that is.
spec fn teaches(dishes: [Dish], skill: Skill) -> Bool {
  any dish in dishes {
    dish.skills.has(skill) and dish.skills.size <= 2 and every other in dish.skills {
      other == skill or any first in dishes { first.skills.size == 1 and first.skills[0] == other }
    }
  }
}

spec fn teaches_every_skill(dishes: [Dish]) -> Bool {
  every skill: Skill { teaches(dishes, skill) }
}

// No dish that's within reach has anything new.
spec fn is_stuck(dishes: [Dish], known: [Skill]) -> Bool {
  every dish in dishes {
    if dish.is_within_reach(known) {
      every skill in dish.skills { known.has(skill) }
    }
  }
}

proof fn stuck_only_once_taught(dishes: [Dish], easier: [Dish], known: [Skill], skill: Skill) {
  require every dish in dishes { dish.skills.size > 2 or easier.has(dish) }
  claim if teaches(dishes, skill) and is_stuck(easier, known) { known.has(skill) }
}

// The steps are easier dishes, each with one new skill, that bring the goal within reach.
spec fn is_a_way(steps: [Step], goal: Dish, dishes: [Dish], shown: [Skill]) -> Bool {
  adds_one_skill_each(steps, shown)
    and (every step in steps { dishes.has(step.dish) and is_easier(step.dish, goal) })
    and every a in goal.skills {
      every b in goal.skills {
        a == b
          or is_known_by(a, shown, steps, steps.size)
          or is_known_by(b, shown, steps, steps.size)
      }
    }
}

// Where one path gets stuck, no other has taught anything more.
proof fn no_way_gets_further(
  steps: [Step],
  count: Int,
  easier: [Dish],
  shown: [Skill],
  known: [Skill],
) {
  require 0 <= count <= steps.size and adds_one_skill_each(steps, shown)
  require every step in steps { easier.has(step.dish) }
  require is_stuck(easier, known) and every skill in shown { known.has(skill) }
  claim every at in 0..count { known.has(steps[at].teaches) }

  if count > 0 { no_way_gets_further(steps, count - 1, easier, shown, known) }
}

// Returns the dishes to make before the goal, or none if `dishes` offers no way there. As few of
// them as can be are `turned_down`.
fn path_to(goal: Dish, dishes: [Dish], shown: [Skill], turned_down: [Text] = []) -> List<Step>? {
  claim if teaches_every_skill(dishes) { result is not none }
  claim every way: List<Step> {
    if is_a_way(way, goal, dishes, shown) { result is not none }
  }

  claim if result is some(steps) { is_a_way(steps, goal, dishes, shown) }

  // He's never kept waiting for a dish that he's ready for.
  claim if goal.is_within_reach(shown) { result is some(steps) and steps.is_empty() }

  most_skills = max(goal.skills.size - 1, 2)
  easier = dishes.filter(dish => dish.skills.size <= most_skills)
  distances = Distances(goal, easier, turned_down)
  var known = shown.list()
  var path = List<Step>()
  while not goal.is_within_reach(known) {
    invariant every skill: Skill {
      known.has(skill) == is_known_by(skill, shown, path, path.size)
    }

    invariant adds_one_skill_each(path, shown)

    prove every skill: Skill {
      if teaches(dishes, skill) and is_stuck(easier, known) { known.has(skill) }
    } by {
      stuck_only_once_taught(dishes, easier, known, skill)
    }

    prove every way: List<Step> {
      if is_a_way(way, goal, dishes, shown) { not is_stuck(easier, known) }
    } by {
      if is_a_way(way, goal, dishes, shown) and is_stuck(easier, known) {
        no_way_gets_further(way, way.size, easier, shown, known)
      }
    }

    step = try next_step(goal, easier, known, distances, turned_down)
    known.push(step.teaches)
    path.push(step)
  }

  path
}

// Of the steps that keep the path cheapest, this puts off any that he has turned down, and takes
// the goal's own skills first, from the easiest up. For each it prefers the dish that's most like
// the goal, so that the path rehearses it.
fn next_step(
  goal: Dish,
  dishes: [Dish],
  known: [Skill],
  distances: Distances,
  turned_down: [Text],
) -> Step? {
  claim if result is some(step) {
    dishes.has(step.dish) and every skill: Skill {
      (skill == step.teaches) == (step.dish.skills.has(skill) and not known.has(skill))
    }
  }

  claim if result is none { is_stuck(dishes, known) }

  steps = dishes.filter_map(dish => as_step(dish, known))
  steps.min_by(step => {
    cost = cost_of(step.dish, turned_down)
    cost_left = distances.starting_with(known.list() + [step.teaches])
    total = cost_left.map(rest => cost + rest) else Int.max_value()
    shared = step.dish.skills.count(skill => goal.skills.has(skill))
    is_detour = not goal.skills.has(step.teaches)
    (total, cost, is_detour, Int(step.teaches), step.dish.skills.size - shared, -shared)
  })
}

fn as_step(dish: Dish, known: [Skill]) -> Step? {
  if not dish.is_within_reach(known) { return none }
  Step { dish, teaches: try dish.new_skills(known).first() }
}

// A dish that lies ahead, which is a step or the goal itself. The goal may need nothing new. Only
// this module can make a Stop, so whatever the page shows as one came from `stops`.
pub type Stop { pub readonly dish: Dish, pub readonly new_skill: Skill? }

// The steps and then the goal, as they're shown, or none if `dishes` offers no way there. A dish
// that he has `turned_down` is a step only if the others offer no way.
pub fn stops(goal: Dish, dishes: [Dish], shown: [Skill], turned_down: [Text] = []) -> List<Stop>? {
  claim if teaches_every_skill(dishes) { result is not none }
  claim if result is some(ahead) { ahead.last() is some(last) and last.dish == goal }

  // No stop needs more than one skill beyond those shown or taught before it, and it names that
  // one.
  claim if result is some(ahead) {
    every at in 0..ahead.size {
      every skill: Skill {
        is_known = shown.has(skill) or any earlier in 0..at { ahead[earlier].new_skill == skill }
        (ahead[at].new_skill == skill) == (ahead[at].dish.skills.has(skill) and not is_known)
      }
    }
  }

  // Each stop before the goal is a real dish that teaches something, and is easier than the goal.
  claim if result is some(ahead) {
    every at in 0..ahead.size - 1 {
      dishes.has(ahead[at].dish)
        and ahead[at].new_skill is not none
        and is_easier(ahead[at].dish, goal)
    }
  }

  // No step is a dish that he has turned down, if there's any way at all through the others.
  spec others = dishes.filter(dish => not turned_down.has(dish.id))
  claim every way: List<Step> {
    if is_a_way(way, goal, others, shown) {
      result is some(ahead)
        and every at in 0..ahead.size - 1 { not turned_down.has(ahead[at].dish.id) }
    }
  }

  // He's told that he's ready exactly when he is.
  claim goal.is_within_reach(shown) == (result is some(ahead) and ahead.size == 1)

  wanted = dishes.filter(dish => not turned_down.has(dish.id))
  steps =
    path_to(goal, wanted, shown) else try path_to(goal, dishes, shown, turned_down: turned_down)
  known = shown.list() + steps.map(step => step.teaches)
  prove every skill: Skill {
    known.has(skill) == is_known_by(skill, shown, steps, steps.size)
  }

  last = Stop { dish: goal, new_skill: goal.new_skills(known).first() }
  laid_out = steps.map(step => Stop { dish: step.dish, new_skill: step.teaches }) + [last]
  prove every at in 0..steps.size {
    laid_out[at].new_skill == steps[at].teaches and laid_out[at].dish == steps[at].dish
  }

  laid_out
}

// Whatever he misses, has shown or has turned down, and whatever cards he has, there's a way there.
pub proof fn there_is_always_a_path(
  goal: Dish,
  dishes: [Dish],
  shown: [Skill],
  turned_down: [Text],
) {
  require every dish in book.dishes { dishes.has(dish) }
  claim if stops(goal, dishes, shown, turned_down: turned_down) returns ahead { ahead is not none }

  // The book teaches every skill, and his cards only add to it.
  prove every skill: Skill { teaches(dishes, skill) }
}
