import test_tabs { BrowserTab, css, role }
import ../screens/visits { open_plan_of, remove_first_supper, swap, write_down }

with test_tabs

const salad = "Ham and cheese salad"
const spaghetti = "Buttered spaghetti"
const potato = "Baked potato with cheese"
const sandwich = "Grilled cheese sandwich"

fn listed(tab: BrowserTab) -> List<Text> { tab.texts(css(".group h3, .item strong, .group p")) }

// This takes the sandwich's place.
fn plan_ruths_eggs(tab: BrowserTab, lines: Str) {
  tab.visit("/dishes/new")
  tab.type("What's the dish called?", "Ruth's eggs")
  tab.type("What goes in it?", lines)
  tab.click(role(:checkbox, "Frying"))
  tab.click("Save the card")
  tab.click("Week")
  swap(tab, sandwich, "Ruth's eggs")
}

fn rewrite_ruths_eggs(tab: BrowserTab, lines: Str) {
  tab.click(role(:link, "Ruth's eggs"))
  tab.click("Change this card")
  tab.type("What goes in it?", lines)
  tab.click("Save the card")
  tab.click("Week")
}

test "each thing is listed once, in its group, with the dishes that need it and their amounts" {
  tab = open_plan_of(4)
  expect tab.texts(css(".group h3, .item")) == [
    "Fruit and vegetables",
    "Cucumber {salad} (half)",
    "Lettuce {salad} (half a small one)",
    "Potatoes {potato} (1 large)",
    "Tomatoes {salad} (1)",
    "Meat and fish",
    "Ham {salad} (2 slices)",
    "Dairy and eggs",
    "Butter {spaghetti} (1 tablespoon) {potato} {sandwich}",
    "Cheddar {salad} (a piece) {sandwich} (2 slices)",
    "Cheese {potato} (a handful)",
    "Parmesan {spaghetti} (a handful)",
    "Bread",
    "Bread {sandwich} (2 slices)",
    "Cupboard",
    "Oil {potato}",
    "Salad dressing {salad}",
    "Salt {potato}",
    "Spaghetti {spaghetti} (a bundle as thick as your thumb)",
  ]

  write_down(tab, salad, "Went wrong")
  tab.click("Week")
  expect listed(tab)[..3] == ["Fruit and vegetables", "Potatoes", "Dairy and eggs"]
}

test "a dish that's waiting is off the list, until it's within reach again" {
  tab = open_plan_of(7)
  expect tab.texts(css(".group h3"))
    == ["Fruit and vegetables", "Meat and fish", "Dairy and eggs", "Bread", "Frozen", "Cupboard"]
  whole = listed(tab)
  remove_first_supper(tab)
  expect whole.filter(it => not listed(tab).has(it))
    == ["Lemons", "New potatoes", "Salmon", "Milk", "Frozen", "Peas"]
  write_down(tab, spaghetti, "Went well")
  tab.click("Week")
  expect listed(tab) == whole.filter(it => it != "Parmesan" and it != "Spaghetti")
}

test "a card's lines come last, as they're written, and leave with the card" {
  tab = open_plan_of(4)
  plan_ruths_eggs(tab, "2 eggs\nButter")
  expect listed(tab).ends_with(["Spaghetti", "Ruth's eggs", "2 eggs", "Butter"])
  expect listed(tab).count(it => it == "Butter") == 2 and not listed(tab).has("Eggs")

  rewrite_ruths_eggs(tab, "")
  expect listed(tab).last_items(2)
    == ["Ruth's eggs", "No ingredients are written down. Look at the card."]

  tab.click(role(:link, "Ruth's eggs"))
  tab.click("Remove this card")
  tab.click("Remove it")
  tab.click("Week")
  expect tab.texts(css(".planned h3")) == [salad, spaghetti, potato]
  expect listed(tab).last() == "Spaghetti"
}
