import random
import ../book/book
import ./examples { dish_of }

fn names(path: List<Step>?) -> List<Text> {
  (path else panic("there's no path")).map(step => "{step.dish.id}: {step.teaches.name}")
}

// The length of the shortest path, by trying every dish at every turn.
fn fewest_steps(goal: Dish, shown: [Skill]) -> Int {
  var reached = Set.of([Skill.all.filter(skill => shown.has(skill))])
  for count in 0..Skill.all.size {
    var next = Set<List<Skill>>()
    for known in reached {
      if goal.skills.count(skill => not known.has(skill)) <= 1 { return count }
      for dish in book.dishes {
        if (dish.skills.size < goal.skills.size or dish.skills.size <= 2)
            and dish.skills.count(skill => not known.has(skill)) == 1 {
          next.add(Skill.all.filter(skill => known.has(skill) or dish.skills.has(skill)))
        }
      }
    }

    reached = next
  }

  panic("the book has no way to this dish")
}

// The fewest steps that are turned down, and then the fewest in all, by trying every path.
fn least_cost(goal: Dish, shown: [Skill], turned_down: [Text]) -> (Int, Int)? {
  var reached = Set.of([(Skill.all.filter(skill => shown.has(skill)), 0)])
  var arrivals = List<(Int, Int)>()
  for count in 0..Skill.all.size {
    var next = Set<(List<Skill>, Int)>()
    for (known, unwanted) in reached {
      if goal.skills.count(skill => not known.has(skill)) <= 1 {
        arrivals.push((unwanted, count))
        continue
      }

      for dish in book.dishes {
        if (dish.skills.size < goal.skills.size or dish.skills.size <= 2)
            and dish.skills.count(skill => not known.has(skill)) == 1 {
          learned = Skill.all.filter(skill => known.has(skill) or dish.skills.has(skill))
          next.add((learned, unwanted + turned_down.count(id => id == dish.id)))
        }
      }
    }

    reached = next
  }

  arrivals.min()
}

test "the path to shepherd's pie builds up its skills one at a time" {
  pie = book.dishes.first_where(dish => dish.id == "shepherds-pie") else panic("it's in the book")
  expect names(path_to(pie, book.dishes, [])) == [
    "boiled-eggs: boiling",
    "chopped-salad: chopping",
    "baked-salmon: oven",
    "ham-and-mash: mashing",
    "leek-soup: simmering",
  ]
}

test "a path goes by way of a skill that the goal doesn't need, if it must" {
  goal = dish_of("goal", [:browning, :pastry])
  expect names(path_to(goal, book.dishes, [])) == ["fried-egg: frying", "sausages: browning"]
  expect names(path_to(goal, book.dishes, [:oven])) == ["tomato-tart: pastry"]
}

test "there's no path if no dish teaches what's needed" {
  expect path_to(dish_of("goal", [:sauce, :pastry]), [dish_of("eggs", [:boiling])], []) is none
}

test "the book has a path to any card, and it's as short as can be" (
  needs: Set<Skill>,
  shown: Set<Skill>,
) {
  goal = dish_of("goal", needs.keys())
  expect path_to(goal, book.dishes, shown.keys())?.size == fewest_steps(goal, shown.keys())
}

test "every step toward a dish in the book takes fewer skills than it does" (
  at: u8,
  shown: Set<Skill>,
) {
  goal = book.dishes[at % book.dishes.size]
  steps = path_to(goal, book.dishes, shown.keys()) else panic("there's no path")
  expect steps.all(step => step.dish.skills.size < goal.skills.size)
}

test "a card that needs every skill is eleven dishes away" {
  expect names(path_to(dish_of("feast", Skill.all.list()), book.dishes, [])).size == 11
}

test "the stops end with the goal, and name the skill that's left for it, if any" {
  goal = dish_of("goal", [:browning, :pastry])
  expect named(stops(goal, book.dishes, []))
    == ["fried-egg: frying", "sausages: browning", "goal: pastry"]
  expect named(stops(goal, book.dishes, [:pastry])) == ["goal: browning"]
  expect named(stops(goal, book.dishes, goal.skills)) == ["goal: nothing"]
}

test "a path goes round a dish that's turned down, even if that's longer" {
  goal = dish_of("goal", [:mashing, :pastry])
  expect named(stops(goal, book.dishes, [:oven])) == ["tomato-tart: pastry", "goal: mashing"]
  expect named(stops(goal, book.dishes, [:oven], turned_down: ["tomato-tart", "boiled-eggs"]))
    == ["buttered-spaghetti: boiling", "ham-and-mash: mashing", "goal: pastry"]
}

test "a path that can't do without one such dish puts it off, and still passes over the rest" {
  goal = dish_of("goal", [:boiling, :chopping, :oven, :pastry])
  turned_down: List<Text> = ["boiled-eggs", "baked-potato", "baked-salmon"]
  expect named(stops(goal, book.dishes, [], turned_down: turned_down)) == [
    "buttered-spaghetti: boiling",
    "chopped-salad: chopping",
    "baked-salmon: oven",
    "goal: pastry",
  ]
}

test "whatever he has turned down, a path has as few of those as it can, and then is shortest" {
  set_time_limit(120s)
  var rng = random.new(each(0..60))
  goal = dish_of("goal", Skill.all.filter(_ => rng.below(3) == 0))
  shown = Skill.all.filter(_ => rng.below(4) == 0)
  share = 1 + rng.below(5)
  turned_down = book.dishes.filter(_ => rng.below(5) < share).map(dish => dish.id)

  ahead = stops(goal, book.dishes, shown, turned_down: turned_down) else panic("there's no path")
  unwanted = ahead.count(stop => turned_down.has(stop.dish.id))
  expect least_cost(goal, shown, turned_down) == (unwanted, ahead.size - 1)
  others = book.dishes.filter(dish => not turned_down.has(dish.id))
  expect stops(goal, others, shown) == if unwanted == 0 { some(ahead) } else { none }
}

fn named(ahead: List<Stop>?) -> List<Text> {
  (ahead else panic("there's no path")).map(
    stop => "{stop.dish.id}: {stop.new_skill?.name else "nothing"}"
  )
}
