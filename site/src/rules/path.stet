// Lays out easier dishes that lead to one that he misses, a skill at a time.
import ./dish { Dish }
import ./distance { Distances }
import ./skill { Skill }

pub data Step { dish: Dish, teaches: Skill }

spec fn is_known_by(skill: Skill, shown: [Skill], steps: [Step], count: Int) -> Bool {
  shown.has(skill) or any earlier in 0..count { steps[earlier].teaches == skill }
}

// Each step needs exactly one skill that he hasn't shown and no earlier step has taught, and that's
// the skill it's said to teach.
spec fn adds_one_skill_each(steps: [Step], shown: [Skill]) -> Bool {
  every at in 0..steps.size {
    every skill: Skill {
      (skill == steps[at].teaches)
        == (steps[at].dish.skills.has(skill) and not is_known_by(skill, shown, steps, at))
    }
  }
}

// Returns the dishes to make before the goal, or none if `dishes` offers no way there.
pub fn path_to(goal: Dish, dishes: [Dish], shown: [Skill]) -> List<Step>? {
  claim if result is some(steps) { adds_one_skill_each(steps, shown) }

  // No step takes more skills than the goal does.
  claim if result is some(steps) {
    every step in steps {
      dishes.has(step.dish) and step.dish.skills.size <= goal.skills.size
    }
  }

  // At the end, the goal needs at most one more skill.
  claim if result is some(steps) {
    every a in goal.skills {
      every b in goal.skills {
        a == b
          or is_known_by(a, shown, steps, steps.size)
          or is_known_by(b, shown, steps, steps.size)
      }
    }
  }

  // He's never kept waiting for a dish that he's ready for.
  claim if goal.is_within_reach(shown) { result is some(steps) and steps.is_empty() }

  easier = dishes.filter(dish => dish.skills.size <= goal.skills.size)
  distances = Distances(goal, easier)
  var known = shown.list()
  var path = List<Step>()
  while not goal.is_within_reach(known) {
    invariant every skill: Skill {
      known.has(skill) == is_known_by(skill, shown, path, path.size)
    }

    invariant adds_one_skill_each(path, shown)

    step = try next_step(goal, easier, known, distances)
    known.push(step.teaches)
    path.push(step)
  }

  path
}

// Of the steps that keep the path shortest, this takes the goal's own skills first, from the
// easiest up. For each it prefers the dish that's most like the goal, so that the path rehearses
// it.
fn next_step(goal: Dish, dishes: [Dish], known: [Skill], distances: Distances) -> Step? {
  claim if result is some(step) {
    dishes.has(step.dish) and every skill: Skill {
      (skill == step.teaches) == (step.dish.skills.has(skill) and not known.has(skill))
    }
  }

  steps = dishes.filter_map(dish => as_step(dish, known))
  steps.min_by(step => {
    steps_left = distances.starting_with(known.list() + [step.teaches]) else Int.max_value()
    shared = step.dish.skills.count(skill => goal.skills.has(skill))
    is_detour = not goal.skills.has(step.teaches)
    (steps_left, is_detour, Int(step.teaches), step.dish.skills.size - shared, -shared)
  })
}

fn as_step(dish: Dish, known: [Skill]) -> Step? {
  if not dish.is_within_reach(known) { return none }
  Step { dish, teaches: try dish.new_skills(known).first() }
}

// A dish that lies ahead, which is a step or the goal itself. The goal may need nothing new.
pub data Stop { dish: Dish, new_skill: Skill? }

// The steps and then the goal, as they're shown.
pub fn stops(steps: [Step], goal: Dish, shown: [Skill]) -> List<Stop> {
  known = shown.list() + steps.map(step => step.teaches)
  last = Stop { dish: goal, new_skill: goal.new_skills(known).first() }
  steps.map(step => Stop { dish: step.dish, new_skill: step.teaches }) + [last]
}
