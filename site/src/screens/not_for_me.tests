import test_tabs { BrowserTab, css, in_row, open_tab }
import ./visits { open_recipe, open_usual_diary, saved, turn_down, write_down }

with test_tabs

const eggs = "Boiled eggs and toast"
const salmon = "Baked salmon and new potatoes"
const stew = "Beef stew"

// The dishes under "Not for me", which has to be the last shelf, and the only one that they're on.
fn shelved(tab: BrowserTab) -> List<Text> {
  tab.click("Dishes")
  names = tab.texts(css(".tile strong"))
  expect Set.of(names).size == names.size
  if not tab.is_visible("Not for me") { return [] }
  expect tab.texts(css(".shelf h2")).last() == "Not for me"
  tab.texts(in_row("Not for me", css("strong")))
}

fn boiling(tab: BrowserTab) -> Text {
  tab.click("Skills")
  tab.texts(in_row("Boiling", css(".stage")))[0]
}

test "a dish is on the last shelf from when he turns it down until he asks for it again" {
  tab = open_usual_diary()
  before = saved(tab)
  open_recipe(tab, salmon)
  expect tab.texts(css(".spread button")) == ["Make this next", "I miss this one", "Not for me"]
  tab.click("Not for me")
  expect tab.texts(css(".spread button")) == ["I miss this one", "Offer it again"]
  expect tab.is_focused("Offer it again")

  tab.reload()
  expect shelved(tab) == [salmon]
  tab.type("Find a dish", "baked")
  expect tab.texts(css(".shelf h2, .tile strong"))
    == ["One step further", "Baked potato with cheese", "Not for me", salmon]
  tab.type("Find a dish", "stew")
  expect tab.texts(css(".shelf h2")) == ["For later on"]

  tab.visit("/dishes/baked-salmon")
  tab.click("Offer it again")
  expect shelved(tab).is_empty() and saved(tab) == before
}

test "he keeps his skill and his note, and a supper of it counts and leaves it turned down" {
  tab = open_usual_diary()
  turn_down(tab, eggs)
  expect tab.texts(css(".spread blockquote")) == ["Ten minutes is right"]
  expect boiling(tab) == "Shown once"
  write_down(tab, eggs, "Went well")
  expect boiling(tab) == "Taking hold" and shelved(tab) == [eggs]
}

test "the dish that he misses can't be turned down, and coming to miss one undoes that" {
  tab = open_usual_diary()
  open_recipe(tab, "Shepherd's pie")
  expect tab.texts(css(".spread button")).is_empty()
  turn_down(tab, salmon)
  turn_down(tab, stew)
  if each(true, false) {
    tab.click("I miss this one")
  } else {
    tab.visit("/path/choose")
    tab.click(stew)
  }

  expect tab.texts(css(".ahead h2")).last() == stew and shelved(tab) == [salmon]
  tab.visit("/path/choose")
  tab.click("None for now")
  expect shelved(tab) == [salmon]
}

test "two tabs each turn a dish down, and both are kept" {
  (one, other) = (open_tab("/dishes/baked-salmon"), open_tab("/dishes/beef-stew"))
  one.click("Not for me")
  other.click("Not for me")
  expect shelved(one) == [salmon, stew] and shelved(other) == [salmon, stew]
}

test "a dish can be turned down in the sample, which saves nothing" {
  tab = open_tab("/")
  tab.click("Look around a sample diary")
  turn_down(tab, "Ruth's rainy day soup")
  expect shelved(tab) == ["Ruth's rainy day soup"] and tab.stored(:unsent, "diary") is none
  tab.click("Go to my own diary")
  expect shelved(tab).is_empty()
}
