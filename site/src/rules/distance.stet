// Counts how many dishes stand between a set of skills and a goal. It only guides the choice of
// each step, so nothing that's proved about a path rests on it.
import ./dish { Dish }
import ./skill { Skill }

// There's an entry for every set of skills, indexed by a number with one bit for each skill. It's
// none where the dishes offer no way to the goal.
pub type Distances { steps_left: List<Int?> }

fn to_bits(skills: [Skill]) -> Int {
  var bits = 0
  for skill in skills { bits |= 1 << Int(skill) }
  bits
}

pub fn Distances.new(goal: Dish, dishes: [Dish]) -> Distances {
  goal_needs = to_bits(goal.skills)
  dishes_need = dishes.map(dish => to_bits(dish.skills))
  var steps_left: List<Int?> = List.filled(1 << Skill.all.size, none)

  // Learning a skill makes the index larger, so counting down reaches each set after the sets
  // that it leads to.
  for known in reverse 0..steps_left.size {
    if (goal_needs & ~known).count_ones() <= 1 {
      steps_left[known] = 0
      continue
    }

    onward = dishes_need.filter_map(needs => if (needs & ~known).count_ones() == 1 {
      steps_left[known | needs]
    } else {
      none
    })

    steps_left[known] = onward.min().map(steps => steps + 1)
  }

  Distances { steps_left }
}

// The fewest dishes, each with one new skill, that bring the goal within reach.
pub fn Distances.starting_with(self, known: [Skill]) -> Int? { @steps_left[to_bits(known)] }
