// Measures how far it is from a set of skills to a goal. It only guides the choice of each step, so
// nothing that's proved about a path rests on it.
import ./dish { Dish }
import ./skill { Skill }

// There's an entry for every set of skills, indexed by a number with one bit for each skill. It's
// none where the dishes offer no way to the goal.
pub type Distances { cost_left: List<Int?> }

fn to_bits(skills: [Skill]) -> Int {
  var bits = 0
  for skill in skills { bits |= 1 << Int(skill) }
  bits
}

// No path has more steps than there are skills, so any way round a dish that he has turned down
// costs less than that dish does.
pub fn cost_of(dish: Dish, turned_down: [Text]) -> Int {
  if turned_down.has(dish.id) { Skill.all.size + 1 } else { 1 }
}

pub fn Distances.new(goal: Dish, dishes: [Dish], turned_down: [Text]) -> Distances {
  goal_needs = to_bits(goal.skills)
  steps = dishes.map(dish => (to_bits(dish.skills), cost_of(dish, turned_down)))
  var cost_left: List<Int?> = List.filled(1 << Skill.all.size, none)

  // Learning a skill makes the index larger, so counting down reaches each set after the sets
  // that it leads to.
  for known in reverse 0..cost_left.size {
    if (goal_needs & ~known).count_ones() <= 1 {
      cost_left[known] = 0
      continue
    }

    onward = steps.filter_map(((needs, cost)) => if (needs & ~known).count_ones() == 1 {
      cost_left[known | needs].map(rest => cost + rest)
    } else {
      none
    })

    cost_left[known] = onward.min()
  }

  Distances { cost_left }
}

// The least cost of dishes, each with one new skill, that bring the goal within reach.
pub fn Distances.starting_with(self, known: [Skill]) -> Int? { @cost_left[to_bits(known)] }
