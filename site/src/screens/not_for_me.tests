import json
import random
import test_tabs { BrowserTab, css, in_row, open_tab, role }
import ../rules/diary { Diary }
import ../rules/dish { Dish }
import ../rules/recipe { Recipe }
import ./dish_names {
  eggs, hash, mash, pie, potato, salad, salmon, sandwich, soup, spaghetti, stew,
}
import ./visits {
  bring_in, cooked, go_to_recipe, open_diary, open_plan_of, open_usual_diary, plan_suppers, planned,
  reload_and_bring_in, reload_and_write_down, save_copy, saved, store_diary, suggested, turn_down,
}

with test_tabs

// The dishes under "Not for me", which has to be the last shelf, and the only one that they're on.
fn shelved(tab: BrowserTab) -> List<Text> {
  tab.click("Dishes")
  names = tab.texts(css(".tile strong"))
  expect Set.of(names).size == names.size
  if not tab.is_visible("Not for me") { return [] }
  expect tab.texts(css(".shelf h2")).last() == "Not for me"
  tab.texts(in_row("Not for me", css("strong")))
}

fn path(tab: BrowserTab) -> List<Text> {
  tab.click("Path")
  tab.texts(css(".ahead h2"))
}

fn boiling(tab: BrowserTab) -> Text {
  tab.click("Skills")
  tab.texts(in_row("Boiling", css(".stage")))[0]
}

test "a dish is on the last shelf from when he turns it down until he asks for it again" {
  tab = open_usual_diary()
  before = saved(tab)
  go_to_recipe(tab, salmon)
  expect tab.texts(css(".spread button")) == ["Make this next", "I miss this one", "Not for me"]
  tab.click("Not for me")
  expect tab.texts(css(".spread button")) == ["I miss this one", "Offer it again"]
  expect tab.is_focused("Offer it again")

  tab.reload()
  expect shelved(tab) == [salmon]
  tab.type("Find a dish", "baked")
  expect tab.texts(css(".shelf h2, .tile strong"))
    == ["One step further", "Baked potato with cheese", "Not for me", salmon]
  tab.type("Find a dish", "stew")
  expect tab.texts(css(".shelf h2")) == ["For later on"]

  tab.visit("/dishes/baked-salmon")
  tab.click("Offer it again")
  expect shelved(tab).is_empty() and saved(tab) == before
}

test "he keeps his skill and his note, and a supper of it counts and leaves it turned down" {
  tab = open_usual_diary()
  turn_down(tab, eggs)
  expect tab.texts(css(".spread blockquote")) == ["Ten minutes is right"]
  expect boiling(tab) == "Shown once"
  reload_and_write_down(tab, eggs, "Went well")
  expect boiling(tab) == "Taking hold" and shelved(tab) == [eggs]
}

test "the dish that he misses can't be turned down, and coming to miss one undoes that" {
  tab = open_usual_diary()
  go_to_recipe(tab, pie)
  expect tab.texts(css(".spread button")).is_empty()
  turn_down(tab, salmon)
  turn_down(tab, stew)
  if each(true, false) {
    tab.click("I miss this one")
  } else {
    tab.visit("/path/choose")
    tab.click(stew)
  }

  expect tab.texts(css(".ahead h2")).last() == stew and shelved(tab) == [salmon]
  tab.visit("/path/choose")
  tab.click("None for now")
  expect shelved(tab) == [salmon]
}

test "two tabs each turn a dish down, and both are kept" {
  (one, other) = (open_tab("/dishes/baked-salmon"), open_tab("/dishes/beef-stew"))
  one.click("Not for me")
  other.click("Not for me")
  expect shelved(one) == [salmon, stew] and shelved(other) == [salmon, stew]
}

test "a dish can be turned down in the sample, which saves nothing" {
  tab = open_tab("/")
  tab.click("Look around a sample diary")
  turn_down(tab, "Ruth's rainy day soup")
  expect shelved(tab) == ["Ruth's rainy day soup"] and tab.stored(:unsent, "diary") is none
  tab.click("Go to my own diary")
  expect shelved(tab).is_empty()
}

test "turning down his choice ends it, and offering it again doesn't bring the choice back" {
  tab = open_usual_diary()
  tab.click("Make this instead: {spaghetti}")
  turn_down(tab, spaghetti)
  expect suggested(tab) == [salad, potato, sandwich]
  go_to_recipe(tab, spaghetti)
  expect not tab.is_visible("Make this next")
  tab.click("Offer it again")
  expect tab.is_visible("Make this next")
  expect suggested(tab) == [salad, potato, spaghetti]
}

test "a card can be turned down too, and then gives way like any other dish" {
  tab = open_usual_diary()
  tab.visit("/dishes/new")
  tab.type("What's the dish called?", "Ruth's gravy")
  tab.click(role(:checkbox, "Making a sauce"))
  tab.click("Save the card")
  expect suggested(tab)[1] == "Ruth's gravy"
  turn_down(tab, "Ruth's gravy")
  expect suggested(tab) == [salad, potato, spaghetti]
  turn_down(tab, stew)
  tab.click("I miss this one")
  expect tab.texts(css(".ahead h2")).last() == stew and shelved(tab) == ["Ruth's gravy"]
}

test "the salmon is passed over on the path, in the plan and in Swap" {
  tab = open_usual_diary()
  expect path(tab).has(salmon)
  turn_down(tab, salmon)
  tab.reload()
  expect path(tab) == [salad, potato, mash, soup, pie]
  plan_suppers(tab, 7)
  expect planned(tab) == [salad, spaghetti, potato, sandwich, mash, eggs, hash]
  tab.click("Swap {spaghetti}")
  expect tab.texts(css(".swaps strong")).sorted() == [
    "Buttery rice with peas", "Cheese omelet", "Fried egg on toast", "Macaroni and cheese",
    "Pancakes for supper", "Sausages and beans",
  ]
  tab.click("Cancel")
  expect shelved(tab) == [salmon]
}

test "another dish takes the next step's place, until he asks for it again" {
  tab = open_usual_diary()
  before = path(tab)
  turn_down(tab, salad)
  expect suggested(tab) == [hash, potato, spaghetti]
  expect tab.texts(css(".lesson strong")) == ["One new skill: chopping."] and path(tab)[0] == hash
  go_to_recipe(tab, salad)
  tab.click("Offer it again")
  expect suggested(tab) == [salad, potato, spaghetti] and path(tab) == before
  expect shelved(tab).is_empty()
}

test "a planned dish stays, with its ticks, until he takes it off, and then isn't planned again" {
  tab = open_plan_of(4)
  tab.click(css(".item strong", text: "Lettuce"))
  turn_down(tab, salad)
  expect suggested(tab) == [salad, spaghetti, potato] and path(tab)[0] == hash
  expect planned(tab) == [salad, spaghetti, potato, sandwich]
  expect tab.texts(css("input:checked + .item strong")) == ["Lettuce"]
  tab.click("Take off {salad}")
  plan_suppers(tab, 4)
  expect planned(tab) == [spaghetti, potato, sandwich, hash]
}

test "a step that the path can't do without stays and says why, and Today still passes it over" {
  tab = open_diary("/", [cooked(1, "chopped-salad")], missed_id: "cheese-pie")
  turn_down(tab, potato)
  expect path(tab) == [eggs, salmon, "Cheese and onion pie"] and tab.count(css(".last-resort")) == 0
  turn_down(tab, salmon)
  expect path(tab) == [potato, "Cheese and onion pie"]
  expect tab.texts(css(".is-next .last-resort"))
    == ["You said this one isn't for you, but the other dishes can't get you there."]
  expect suggested(tab) == [eggs, salad, spaghetti]
}

test "he can still pick a planned dish on Today, but once it's taken off it's gone" {
  tab = open_plan_of(2)
  turn_down(tab, spaghetti)
  expect not tab.is_visible("Make this next") and suggested(tab) == [salad, spaghetti, potato]
  tab.click("Make this instead: {spaghetti}")
  expect suggested(tab) == [spaghetti, salad, potato] and shelved(tab) == [spaghetti]
  tab.click("Week")
  tab.click("Take off {spaghetti}")
  expect suggested(tab) == [salad, potato, sandwich]
}

test "with every dish that's within reach turned down, Today has one, and Week takes none" {
  set_time_limit(120s)
  tab = open_tab("/")
  for name in [eggs, spaghetti, salad, "Fried egg on toast", sandwich] { turn_down(tab, name) }
  expect suggested(tab) == [potato] and not tab.is_visible("Or, if you'd rather")
  turn_down(tab, potato)
  expect suggested(tab) == [eggs]
  expect tab.texts(css(".reason"))
    == ["You said this one isn't for you, but you've said so of every dish that's within reach."]
  plan_suppers(tab, 2)
  expect planned(tab).is_empty() and tab.is_visible("There are no more dishes within reach yet.")
}

test "Swap doesn't offer the dish that Today has fallen back on" {
  var diary = Diary()
  eaten = cooked(1, "boiled-eggs")
  diary.write(eaten, eaten.day)
  diary.plan_suppers(2, ["macaroni"], eaten.day)
  diary.remove_supper(eaten.id)
  for it in diary.recipes() { diary.turn_down(it.dish.id) }

  tab = open_tab("/")
  store_diary(tab, json.encode(diary))
  expect suggested(tab) == [eggs] and planned(tab) == ["Macaroni and cheese"]
  tab.click("Swap Macaroni and cheese")
  expect tab.is_visible("There are no more dishes within reach yet.")
}

test "a copy adds the dishes that it has turned down, apart from the one that he misses" {
  set_time_limit(120s)
  tab = open_usual_diary()
  for name in [salmon, stew] { turn_down(tab, name) }
  contents = save_copy(tab)

  empty = open_tab("/", browser: "tablet")
  expect reload_and_bring_in(empty, contents)
    == "Added 2 suppers and 0 cards. The dish you miss is now Shepherd's pie. Turned down 2 dishes."
  expect reload_and_bring_in(empty, contents) == "Added 0 suppers and 0 cards."
  expect shelved(empty) == [salmon, stew]

  other = open_tab("/dishes/beef-stew", browser: "phone")
  other.click("I miss this one")
  turn_down(other, "Pancakes for supper")
  expect reload_and_bring_in(other, contents) == "Added 2 suppers and 0 cards. Turned down 1 dish."
  expect shelved(other) == [salmon, "Pancakes for supper"]
}

test "an old copy doesn't have him miss a dish that he has since turned down" {
  set_time_limit(120s)
  tab = open_usual_diary()
  go_to_recipe(tab, salmon)
  tab.click("I miss this one")
  contents = save_copy(tab)
  tab.visit("/path/choose")
  tab.click("None for now")
  turn_down(tab, salmon)

  expect reload_and_bring_in(tab, contents) == "Added 0 suppers and 0 cards."
  expect shelved(tab) == [salmon]
  tab.click("Path")
  expect tab.is_visible("Is there a dish you miss?")
}

// The card may or may not be there, and no dish has the last id.
const drawn_ids: List<Text> = ["baked-salmon", "beef-stew", "gravy", "nothing"]

fn random_diary(seed: Int) -> Diary {
  var rng = random.new(seed), diary = Diary()
  if rng.below(2) == 0 {
    diary.save_card(Recipe { dish: Dish { id: "gravy", name: "Gravy", skills: [:sauce] } })
  }

  if rng.below(2) == 0 { diary.miss(drawn_ids[rng.below(drawn_ids.size)]) }
  for id in drawn_ids {
    if rng.below(2) == 0 { diary.turn_down(id) }
  }

  diary
}

fn missed(tab: BrowserTab) -> Text? {
  tab.click("Path")
  tab.texts(css(".spread h1")).first()
}

test "whatever either diary has, the report says what the copy did to Path and to Not for me" {
  set_time_limit(120s)
  seed = each(0..16)
  his = random_diary(2 * seed)
  tab = open_tab("/")
  store_diary(tab, json.encode(his))
  (had_missed, had_shelved) = (missed(tab), shelved(tab))
  report = reload_and_bring_in(tab, json.encode(random_diary(2 * seed + 1)))
  (now_missed, now_shelved) = (missed(tab), shelved(tab))
  expect had_shelved.all(name => now_shelved.has(name))

  var ending = ""
  if now_missed is some(name) and now_missed != had_missed {
    ending.add(" The dish you miss is now {name}.")
  }

  // If the copy only brings back a card that he had turned down, that was his own doing.
  count = now_shelved.count(
    name => not had_shelved.has(name) and not (name == "Gravy" and his.turned_down.has("gravy"))
  )
  if count > 0 {
    ending.add(" Turned down {count} {if count == 1 { "dish" } else { "dishes" }}.")
  }

  expect report.cut('.').1 == ending
}

test "the report doesn't credit a copy with what another tab did" {
  tab = open_tab("/diary")
  var elsewhere = Diary()
  elsewhere.miss("beef-stew")
  elsewhere.turn_down("quiche")
  store_diary(tab, json.encode(elsewhere), is_heard: false)
  expect bring_in(tab, `{"suppers": [], "cards": [], "turned_down": ["quiche", "hash"]}`)
    == "Added 0 suppers and 0 cards. Turned down 1 dish."
}
