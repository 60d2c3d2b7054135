import json
import test_tabs { BrowserTab, css, open_tab, role }
import ../screens/dish_names { eggs, potato, salad, sandwich, spaghetti }
import ../screens/visits {
  open_plan_of, plan_suppers, planned, reload_and_bring_in, reload_and_write_down,
  remove_first_supper, saved, store_diary, swap,
}

with test_tabs

fn listed(tab: BrowserTab) -> List<Text> { tab.texts(css(".group h3, .item strong, .group p")) }

fn ticked(tab: BrowserTab) -> List<Text> { tab.texts(css("input:checked + .item strong")) }

fn tap(tab: BrowserTab, thing: Str) { tab.click(css(".item strong", text: thing)) }

fn tap_card_line(tab: BrowserTab, number: Int) {
  tab.click(css(".group:last-child li:nth-child({number}) input"))
}

// This takes the sandwich's place.
fn plan_ruths_eggs(tab: BrowserTab, lines: Str) {
  tab.visit("/dishes/new")
  tab.type("What's the dish called?", "Ruth's eggs")
  tab.type("What goes in it?", lines)
  tab.click(role(:checkbox, "Frying"))
  tab.click("Save the card")
  tab.click("Week")
  swap(tab, sandwich, "Ruth's eggs")
}

fn rewrite_ruths_eggs(tab: BrowserTab, lines: Str) {
  tab.click(role(:link, "Ruth's eggs"))
  tab.click("Change this card")
  tab.type("What goes in it?", lines)
  tab.click("Save the card")
  tab.click("Week")
}

test "each thing is listed once, in its group, with the dishes that need it and their amounts" {
  tab = open_plan_of(4)
  expect tab.texts(css(".group h3, .item")) == [
    "Fruit and vegetables",
    "Cucumber {salad} (half)",
    "Lettuce {salad} (half a small one)",
    "Potatoes {potato} (1 large)",
    "Tomatoes {salad} (1)",
    "Meat and fish",
    "Ham {salad} (2 slices)",
    "Dairy and eggs",
    "Butter {spaghetti} (1 tablespoon) {potato} {sandwich}",
    "Cheddar {salad} (a piece) {sandwich} (2 slices)",
    "Cheese {potato} (a handful)",
    "Parmesan {spaghetti} (a handful)",
    "Bread",
    "Bread {sandwich} (2 slices)",
    "Cupboard",
    "Oil {potato}",
    "Salad dressing {salad}",
    "Salt {potato}",
    "Spaghetti {spaghetti} (a bundle as thick as your thumb)",
  ]

  reload_and_write_down(tab, salad, "Went wrong")
  tab.click("Week")
  expect listed(tab)[..3] == ["Fruit and vegetables", "Potatoes", "Dairy and eggs"]
}

test "a dish that's waiting is off the list, until it's within reach again" {
  tab = open_plan_of(7)
  expect tab.texts(css(".group h3"))
    == ["Fruit and vegetables", "Meat and fish", "Dairy and eggs", "Bread", "Frozen", "Cupboard"]
  whole = listed(tab)
  remove_first_supper(tab)
  expect whole.filter(it => not listed(tab).has(it))
    == ["Lemons", "New potatoes", "Salmon", "Milk", "Frozen", "Peas"]
  reload_and_write_down(tab, spaghetti, "Went well")
  tab.click("Week")
  expect listed(tab) == whole.filter(it => it != "Parmesan" and it != "Spaghetti")
}

test "a card's lines come last, as they're written, and leave with the card" {
  tab = open_plan_of(4)
  plan_ruths_eggs(tab, "2 eggs\nButter")
  expect listed(tab).ends_with(["Spaghetti", "Ruth's eggs", "2 eggs", "Butter"])
  expect listed(tab).count(it => it == "Butter") == 2 and not listed(tab).has("Eggs")

  rewrite_ruths_eggs(tab, "")
  expect listed(tab).last_items(2)
    == ["Ruth's eggs", "No ingredients are written down. Look at the card."]

  tab.click(role(:link, "Ruth's eggs"))
  tab.click("Remove this card")
  tab.click("Remove it")
  tab.click("Week")
  expect planned(tab) == [salad, spaghetti, potato]
  expect listed(tab).last() == "Spaghetti"
}

test "a tick is saved, stays when a dish leaves, and clears for good when another need appears" {
  set_time_limit(120s)
  tab = open_plan_of(4)
  unticked = listed(tab)
  for thing in ["Butter", "Lettuce", "Ham", "Ham"] { tap(tab, thing) }
  tab.reload()
  expect ticked(tab) == ["Lettuce", "Butter"] and listed(tab) == unticked
  tab.set_printing(true)
  expect listed(tab) == unticked.filter(it => it != "Lettuce" and it != "Butter")
  tab.set_printing(false)

  tab.click("Take off {spaghetti}")
  expect ticked(tab) == ["Lettuce", "Butter"] and not listed(tab).has("Spaghetti")
  swap(tab, sandwich, eggs)
  expect planned(tab) == [salad, potato, eggs]
  expect ticked(tab) == ["Lettuce"] and listed(tab).has("Eggs")
  tab.click("Take off {eggs}")
  expect ticked(tab) == ["Lettuce"]
}

test "a dish that's planned again has to be shopped for again, in the sample too" {
  tab = open_tab("/")
  if each(false, true) { tab.click("Look around a sample diary") }
  plan_suppers(tab, 2)
  tap(tab, "Butter")
  expect ticked(tab) == ["Butter"]
  for name in planned(tab) { tab.click("Take off {name}") }
  plan_suppers(tab, 2)
  expect listed(tab).has("Butter") and ticked(tab).is_empty()
}

test "a tick waits with its dish, but one that's made meanwhile doesn't cover that dish" {
  tab = open_plan_of(7)
  before = json.encode(saved(tab))
  tap(tab, "Peas")
  remove_first_supper(tab)
  tap(tab, "Butter")
  expect ticked(tab) == ["Butter"]
  if each(false, true) {
    reload_and_write_down(tab, spaghetti, "Went well")
  } else {
    _ = reload_and_bring_in(tab, before)
  }

  tab.click("Week")
  expect ticked(tab) == ["Peas"]
}

test "a card's line is ticked by itself, and keeps its tick until its words change" {
  tab = open_plan_of(4)
  plan_ruths_eggs(tab, "2 eggs\nButter")
  for number in [1, 2] { tap_card_line(tab, number) }
  expect ticked(tab) == ["2 eggs", "Butter"]
  rewrite_ruths_eggs(tab, "3 eggs\nButter")
  expect listed(tab).ends_with(["3 eggs", "Butter"]) and ticked(tab) == ["Butter"]
  rewrite_ruths_eggs(tab, "Chives\n2 eggs\nButter")
  expect ticked(tab) == ["Butter"]

  // Nobody can say which of these is the one that he ticked.
  rewrite_ruths_eggs(tab, "Butter\n2 eggs\nButter")
  expect ticked(tab).is_empty()
  tap_card_line(tab, 3)
  expect ticked(tab) == ["Butter"]
}

test "a copy neither adds to the plan and its ticks nor takes from them" {
  tab = open_plan_of(4)
  tap(tab, "Butter")
  his = saved(tab)
  other = open_tab("/", browser: "tablet")
  plan_suppers(other, 6)
  tap(other, "Eggs")
  _ = reload_and_bring_in(tab, json.encode(saved(other)))
  expect saved(tab) == his

  empty = open_tab("/", browser: "phone")
  expect reload_and_bring_in(empty, json.encode(his))
    == "Added 2 suppers and 0 cards. The dish you miss is now Shepherd's pie."
  expect saved(empty).plan.is_empty() and saved(empty).ticks.is_empty()
}

test "he's warned if a tick couldn't be saved" {
  tab = open_plan_of(4)
  tab.set_storage_full(true)
  tap(tab, "Lettuce")
  expect tab.has_text(role(:alert), "couldn't save your last change") and ticked(tab) == ["Lettuce"]
}

test "a tick doesn't cover a dish that another tab has planned unseen" {
  tab = open_plan_of(4)
  var elsewhere = saved(tab)
  elsewhere.plan_suppers(5, ["omelet"], elsewhere.plan[0].day)
  store_diary(tab, json.encode(elsewhere), is_heard: false)
  tap(tab, "Butter")
  expect tab.count(css(".planned")) == 5 and ticked(tab).is_empty()
  tap(tab, "Butter")
  expect ticked(tab) == ["Butter"]
}

test "two tabs can tick and plan by turns, and each sees it all" {
  (one, other) = (open_plan_of(4), open_tab("/week"))
  tap(one, "Butter")
  tap(other, "Lettuce")
  one.click("Take off {potato}")
  tap(other, "Ham")
  for tab in [one, other] {
    expect ticked(tab) == ["Lettuce", "Ham", "Butter"] and tab.count(css(".planned")) == 3
  }
}

test "only the list is printed, in large type, and without what's ticked" {
  set_time_limit(120s)
  tab = open_plan_of(4)
  plan_ruths_eggs(tab, "")
  for name in [spaghetti, potato] { tab.click("Take off {name}") }

  // The warning that this brings is no part of the list either.
  tab.set_storage_full(true)
  for thing in ["Lettuce", "Ham"] { tap(tab, thing) }
  on_screen = tab.bounding_box(css(".item strong", text: "Cucumber")).height
  tab.click("Print the list")
  tab.set_printing(true)
  expect tab.texts(css("body")) == [
    [
      "Shopping list",
      "Fruit and vegetables Cucumber {salad} (half) Tomatoes {salad} (1)",
      "Dairy and eggs Cheddar {salad} (a piece)",
      "Cupboard Salad dressing {salad}",
      "Ruth's eggs No ingredients are written down. Look at the card.",
    ].join(" "),
  ]
  expect tab.bounding_box(css(".item strong", text: "Cucumber")).height > on_screen >= 24.0
}

test "a printout says so if everything is ticked, and other screens print as they did" {
  set_time_limit(120s)
  tab = open_plan_of(2)
  for thing in tab.texts(css(".item strong")) { tap(tab, thing) }
  tab.set_printing(true)
  expect tab.texts(css("body")) == ["Shopping list Everything is ticked."]
  tab.visit("/dishes/omelet")
  expect tab.is_visible("You'll need")
}

test "on a phone the list is a press away, with large rows, and a warning shows however far down" {
  set_time_limit(120s)
  tab = open_plan_of(7)
  tab.resize(340, 700)
  tab.click("Go to the shopping list")
  expect 0.0 < tab.bounding_box("Print the list").y < 350.0
  for row in tab.bounding_boxes(css(".group label")) {
    expect row.height >= 48.0 and row.width >= 250.0
  }

  tab.set_storage_full(true)
  tap(tab, "Spaghetti")
  warning = tab.bounding_box(role(:alert))
  expect 0.0 < warning.y and warning.y + warning.height < 350.0
}

test "on a phone, the warning doesn't cover the button that it tells him to press" {
  set_time_limit(120s)
  tab = open_plan_of(4)
  tab.resize(340, 700)
  tab.set_storage_full(true)
  tab.click("Take off {salad}")
  tab.click("Go to the shopping list")
  warning = tab.bounding_box(role(:alert))
  expect warning.y + warning.height < tab.bounding_box("Print the list").y < 450.0
}
