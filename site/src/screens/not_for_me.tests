import json
import test_tabs { BrowserTab, css, in_row, open_tab, role }
import ../rules/diary { Diary }
import ./visits {
  cooked, open_plan_of, plan_suppers, open_recipe, open_usual_diary, saved, turn_down, write_down,
}

with test_tabs

const eggs = "Boiled eggs and toast"
const salmon = "Baked salmon and new potatoes"
const salad = "Ham and cheese salad"
const spaghetti = "Buttered spaghetti"
const potato = "Baked potato with cheese"
const sandwich = "Grilled cheese sandwich"
const stew = "Beef stew"

// The dishes under "Not for me", which has to be the last shelf, and the only one that they're on.
fn shelved(tab: BrowserTab) -> List<Text> {
  tab.click("Dishes")
  names = tab.texts(css(".tile strong"))
  expect Set.of(names).size == names.size
  if not tab.is_visible("Not for me") { return [] }
  expect tab.texts(css(".shelf h2")).last() == "Not for me"
  tab.texts(in_row("Not for me", css("strong")))
}

fn suggested(tab: BrowserTab) -> List<Text> {
  tab.click("Today")
  tab.texts(css(".best h2, .other h3"))
}

fn planned(tab: BrowserTab) -> List<Text> {
  tab.click("Week")
  tab.texts(css(".planned h3"))
}

fn boiling(tab: BrowserTab) -> Text {
  tab.click("Skills")
  tab.texts(in_row("Boiling", css(".stage")))[0]
}

test "a dish is on the last shelf from when he turns it down until he asks for it again" {
  tab = open_usual_diary()
  before = saved(tab)
  open_recipe(tab, salmon)
  expect tab.texts(css(".spread button")) == ["Make this next", "I miss this one", "Not for me"]
  tab.click("Not for me")
  expect tab.texts(css(".spread button")) == ["I miss this one", "Offer it again"]
  expect tab.is_focused("Offer it again")

  tab.reload()
  expect shelved(tab) == [salmon]
  tab.type("Find a dish", "baked")
  expect tab.texts(css(".shelf h2, .tile strong"))
    == ["One step further", "Baked potato with cheese", "Not for me", salmon]
  tab.type("Find a dish", "stew")
  expect tab.texts(css(".shelf h2")) == ["For later on"]

  tab.visit("/dishes/baked-salmon")
  tab.click("Offer it again")
  expect shelved(tab).is_empty() and saved(tab) == before
}

test "he keeps his skill and his note, and a supper of it counts and leaves it turned down" {
  tab = open_usual_diary()
  turn_down(tab, eggs)
  expect tab.texts(css(".spread blockquote")) == ["Ten minutes is right"]
  expect boiling(tab) == "Shown once"
  write_down(tab, eggs, "Went well")
  expect boiling(tab) == "Taking hold" and shelved(tab) == [eggs]
}

test "the dish that he misses can't be turned down, and coming to miss one undoes that" {
  tab = open_usual_diary()
  open_recipe(tab, "Shepherd's pie")
  expect tab.texts(css(".spread button")).is_empty()
  turn_down(tab, salmon)
  turn_down(tab, stew)
  if each(true, false) {
    tab.click("I miss this one")
  } else {
    tab.visit("/path/choose")
    tab.click(stew)
  }

  expect tab.texts(css(".ahead h2")).last() == stew and shelved(tab) == [salmon]
  tab.visit("/path/choose")
  tab.click("None for now")
  expect shelved(tab) == [salmon]
}

test "two tabs each turn a dish down, and both are kept" {
  (one, other) = (open_tab("/dishes/baked-salmon"), open_tab("/dishes/beef-stew"))
  one.click("Not for me")
  other.click("Not for me")
  expect shelved(one) == [salmon, stew] and shelved(other) == [salmon, stew]
}

test "a dish can be turned down in the sample, which saves nothing" {
  tab = open_tab("/")
  tab.click("Look around a sample diary")
  turn_down(tab, "Ruth's rainy day soup")
  expect shelved(tab) == ["Ruth's rainy day soup"] and tab.stored(:unsent, "diary") is none
  tab.click("Go to my own diary")
  expect shelved(tab).is_empty()
}

test "turning down his choice ends it, and offering it again doesn't bring the choice back" {
  tab = open_usual_diary()
  tab.click("Make this instead: {spaghetti}")
  turn_down(tab, spaghetti)
  expect suggested(tab) == [salad, potato, sandwich]
  open_recipe(tab, spaghetti)
  expect not tab.is_visible("Make this next")
  tab.click("Offer it again")
  expect tab.is_visible("Make this next")
  expect suggested(tab) == [salad, potato, spaghetti]
}

test "a card can be turned down too, and then gives way like any other dish" {
  tab = open_usual_diary()
  tab.visit("/dishes/new")
  tab.type("What's the dish called?", "Ruth's gravy")
  tab.click(role(:checkbox, "Making a sauce"))
  tab.click("Save the card")
  expect suggested(tab)[1] == "Ruth's gravy"
  turn_down(tab, "Ruth's gravy")
  expect suggested(tab) == [salad, potato, spaghetti]
  turn_down(tab, stew)
  tab.click("I miss this one")
  expect tab.texts(css(".ahead h2")).last() == stew and shelved(tab) == ["Ruth's gravy"]
}

test "he can still pick a planned dish on Today, but once it's taken off it's gone" {
  tab = open_plan_of(2)
  turn_down(tab, spaghetti)
  expect not tab.is_visible("Make this next") and suggested(tab) == [salad, spaghetti, potato]
  tab.click("Make this instead: {spaghetti}")
  expect suggested(tab) == [spaghetti, salad, potato] and shelved(tab) == [spaghetti]
  tab.click("Week")
  tab.click("Take off {spaghetti}")
  expect suggested(tab) == [salad, potato, sandwich]
}

test "with every dish that's within reach turned down, Today has one, and Week takes none" {
  set_time_limit(120s)
  tab = open_tab("/")
  for name in [eggs, spaghetti, salad, "Fried egg on toast", sandwich] { turn_down(tab, name) }
  expect suggested(tab) == [potato] and not tab.is_visible("Or, if you'd rather")
  turn_down(tab, potato)
  expect suggested(tab) == [eggs]
  expect tab.texts(css(".reason"))
    == ["You said this one isn't for you, but you've said so of every dish that's within reach."]
  plan_suppers(tab, 2)
  expect planned(tab).is_empty() and tab.is_visible("There are no more dishes within reach yet.")
}

test "Swap doesn't offer the dish that Today has fallen back on" {
  var diary = Diary()
  eaten = cooked(1, "boiled-eggs")
  diary.write(eaten, eaten.day)
  diary.plan_suppers(2, ["macaroni"], eaten.day)
  diary.remove_supper(eaten.id)
  for it in diary.recipes() { diary.turn_down(it.dish.id) }

  tab = open_tab("/")
  tab.store(:unsent, "diary", json.encode(diary))
  expect suggested(tab) == [eggs] and planned(tab) == ["Macaroni and cheese"]
  tab.click("Swap Macaroni and cheese")
  expect tab.is_visible("There are no more dishes within reach yet.")
}
