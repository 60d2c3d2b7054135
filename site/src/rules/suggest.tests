import ./examples { dish_of, february, made }
import ./supper { Outcome }

const eggs = dish_of("eggs", [:boiling])
const pasta = dish_of("pasta", [:boiling])
const salad = dish_of("salad", [:chopping])
const toast = dish_of("toast", [:frying])
const mash = dish_of("mash", [:boiling, :mashing])
const pie = dish_of("pie", [:boiling, :mashing, :oven])
const menu: List<Dish> = [pie, mash, eggs, pasta, salad, toast]

fn with_reasons(suggestions: [Suggestion]) -> List<(Text, Reason)> {
  suggestions.map(suggestion => (suggestion.dish.id, suggestion.reason))
}

test "a beginner is offered only dishes with one skill" {
  expect suggest(menu, [], february(1)).map(it => it.dish) == [eggs, pasta, salad, toast]
}

test "a new skill comes first, the reasons take turns, and last night's dish comes last" {
  expect with_reasons(suggest(menu, [made(1, eggs)], february(2))) == [
    ("salad", :new_skill), ("pasta", :firm_up(:boiling)), ("toast", :new_skill),
    ("mash", :new_skill), ("eggs", :firm_up(:boiling)),
  ]
}

test "the next dish on the path comes before other new skills" {
  aim = Aim { goal_id: "pie", next_id: "mash" }
  expect with_reasons(suggest(menu, [made(1, eggs)], february(2), aim: aim))[0]
    == ("mash", :on_the_path)
}

test "a step that didn't work is offered again after two days' rest" {
  aim = Aim { goal_id: "pie", next_id: "mash" }
  suppers = [made(1, eggs), made(2, mash, outcome: :so_so)]
  expect suggest(menu, suppers, february(4), aim: aim)[0].dish == salad
  expect suggest(menu, suppers, february(5), aim: aim)[0].dish == mash
}

test "once tonight's supper is written, a dish's rest is counted up to tomorrow" {
  aim = Aim { goal_id: "pie", next_id: "mash" }
  suppers = [made(1, eggs), made(2, mash, outcome: :so_so), made(4, pasta)]
  expect suggest(menu, suppers, february(4), aim: aim)[0].dish == mash
}

test "a bad night is followed by something that has gone well" {
  suppers = [made(1, eggs), made(5, mash, outcome: :badly)]
  expect with_reasons(suggest(menu, suppers, february(6)))[0] == ("eggs", :comfort)
}

test "a skill that has gone wrong twice running is practiced" {
  suppers = [made(1, eggs), made(2, eggs, outcome: :badly), made(3, eggs, outcome: :badly)]
  expect with_reasons(suggest(menu, suppers, february(4)))[0] == ("pasta", :practice(:boiling))
}

test "with three skills in the air, a new one is followed by a breather" {
  var suppers = [made(1, eggs), made(2, salad), made(3, toast)].list()
  expect with_reasons(suggest(menu, suppers, february(4)))[0] == ("pasta", :firm_up(:boiling))
  suppers.push(made(4, pasta))
  expect with_reasons(suggest(menu, suppers, february(5)))[0] == ("mash", :new_skill)
}

test "with nothing left to learn, a new dish comes before an old one" {
  suppers = [made(1, eggs), made(2, eggs), made(3, eggs)]
  expect with_reasons(suggest([eggs, pasta], suppers, february(9)))
    == [("pasta", :new_dish), ("eggs", :again)]
}

test "his own choice leads, unless it's out of reach" {
  expect suggest(menu, [], february(1), chosen: "toast")[0].dish == toast
  expect suggest(menu, [], february(1), chosen: "pie")[0].dish == eggs
}

test "his choice leads even if he has just made it, and the rest keep their order" {
  expect suggest(menu, [made(1, eggs)], february(2), chosen: "eggs").map(it => it.dish)
    == [eggs, salad, pasta, toast, mash]
}

test "planned dishes lead even after a bad night or in their rest, and the others keep their order" {
  suppers = [made(1, eggs), made(5, mash, outcome: :badly)]
  planned: List<Text> = ["mash", "pie", "toast"]
  expect suggest(menu, suppers, february(6)).map(it => it.dish) == [eggs, salad, pasta, toast, mash]
  expect suggest(menu, suppers, february(6), planned: planned).map(it => it.dish)
    == [mash, toast, eggs, salad, pasta]
  expect suggest(menu, suppers, february(6), chosen: "pasta", planned: planned).map(it => it.dish)
    == [pasta, mash, toast, eggs, salad]
}

test "whatever he has turned down, the others are suggested as if it weren't there" (
  past: List<(u8, Outcome, u8)>,
  down: List<u8>,
  plan: Set<u8>,
) {
  suppers =
    past.map(((which, how, day)) => made(1 + day % 9, menu[which % menu.size], outcome: how))
  turned_down = down.map(which => menu[which % menu.size].id)
  planned = plan.keys().first_items(2).map(which => menu[which % menu.size].id)
  found = suggest(menu, suppers, february(10), planned: planned, turned_down: turned_down)
  others = menu.filter(dish => not turned_down.has(dish.id))
  expect found.filter(it => others.has(it.dish))
    == suggest(others, suppers, february(10), planned: planned)
}

test "a dish that's turned down is suggested only if it's planned, or as the last resort" {
  all: List<Text> = ["eggs", "pasta", "salad", "toast"]
  (turned_down, planned, expected) = each<(List<Text>, List<Text>, List<Dish>)>(
    (all[..3], [], [toast]),
    (all[..3], ["salad"], [salad, toast]),
    (all, ["salad"], [salad]),
    (all, ["pie"], [eggs]),
    (all, [], [eggs]),
  )
  found =
    suggest(menu, [], february(1), chosen: "pasta", planned: planned, turned_down: turned_down)
  expect found.map(it => it.dish) == expected
}

test "a supper from after today that shows nothing new leaves the suggestions as they were" (
  past: List<(u8, Outcome, u8)>,
  at: u8,
  outcome: Outcome,
) {
  // Boiling is dependable, so that one more good day can't change its stage.
  suppers = [made(1, eggs), made(2, eggs), made(3, eggs)].list()
    + past.map(((which, how, day)) => made(4 + day % 6, menu[which % menu.size], outcome: how))
  what = if outcome == :well { pasta } else { menu[at % menu.size] }
  misdated = made(20, what, outcome: outcome)
  aim = Aim { goal_id: "pie", next_id: "mash" }
  expect with_reasons(suggest(menu, suppers + [misdated], february(10), aim: aim))
    == with_reasons(suggest(menu, suppers, february(10), aim: aim))
}

// These work out README.md's order afresh, and don't call `Outlook`.
fn is_breather_due(suppers: [Supper]) -> Bool {
  last_day = suppers.map(it => it.day).max()
  good_days = Skill.all.map(skill => progress.good_days(suppers, skill).keys())
  good_days.count(days => 1 <= days.size <= 2) >= 3
    and good_days.any(days => days.size == 1 and days[0] == last_day)
}

fn place_of(dish: Dish, suppers: [Supper], next_id: Str, today: Date) -> Int {
  in_order = suppers.sorted_by(it => it.day)
  last_time = in_order.last_where(it => it.dish_id == dish.id)
  stages = dish.skills.map(skill => progress.stage(suppers, skill))

  if dish.id == next_id { return 4 }
  if stages.any(stage => stage is :untried | :tried) { return 5 }
  if in_order.last()?.outcome == :badly and last_time?.outcome == :well { return 1 }
  if dish.skills.any(skill => progress.wants_practice(suppers, skill, today)) { return 2 }
  if stages.any(stage => stage != :dependable) {
    return if is_breather_due(suppers) { 3 } else { 6 }
  }

  if last_time is none { 7 } else { 8 }
}

test "whatever he has cooked, the best of each kind leads in order, and resting dishes come last" (
  past: List<(u8, Outcome, u8)>,
  next: u8,
) {
  suppers =
    past.map(((which, how, day)) => made(1 + day % 9, menu[which % menu.size], outcome: how))
  today = february(10)
  aim = Aim { goal_id: "pie", next_id: menu[next % menu.size].id }
  dishes = suggest(menu, suppers, today, aim: aim).map(it => it.dish)
  rested =
    dishes.filter(dish => not suppers.any(it => it.dish_id == dish.id and it.day >= february(8)))
  expect dishes.starts_with(rested)

  places = rested.map(dish => place_of(dish, suppers, aim.next_id, today))
  expect places.starts_with(Set.of(places).keys().sorted())
}
