import test_tabs { css, open_blank_tab, open_tab, role, wait }
import ./visits { reload_and_write_down, saved }

with test_tabs

test "a supper is saved, and the suggestion moves on to tomorrow" {
  tab = open_tab("/")
  tab.click("Write down a supper")
  tab.click(role(:radio, "Boiled eggs and toast"))
  tab.click("Went well")
  tab.type("A note for next time", "  Nine minutes  ")
  tab.double_click("Save in the diary")
  expect saved(tab).suppers.map(it => "{it.day} {it.dish_id} {it.outcome.name} {it.note}")
    == ["2027-03-01 boiled-eggs well Nine minutes"]
  expect tab.texts(css(".best .eyebrow, .best h2")) == ["For tomorrow", "Ham and cheese salad"]

  // He has shopped for it, so it's the same dish when the page is left open overnight.
  wait(16h)
  expect tab.texts(css(".best .eyebrow, .best h2")) == ["For tonight", "Ham and cheese salad"]
}

test "a half-filled form says what's missing, and saves nothing" {
  tab = open_tab("/supper")
  tab.click("Save in the diary")
  expect tab.is_visible("Pick the dish that you made.")
  tab.type("Or pick from all the dishes", "Beef stew")
  expect tab.is_visible("Say how it went.")
  tab.click("So-so")
  tab.type("Which day was it?", "2027-03-02")
  tab.click("Save in the diary")
  expect tab.is_visible("That day hasn't come yet.")
  tab.type("Which day was it?", "")
  tab.click("Save in the diary")
  expect tab.is_visible("Say which day it was.") and saved(tab).suppers.is_empty()
  tab.type("Which day was it?", "2027-02-27")
  tab.click("Browning")
  tab.click("Save in the diary")
  expect saved(tab).suppers.map(it => (it.day.day, it.trouble)) == [(27, some(Skill.browning))]
}

test "tomorrow's supper can't be written down, even once the page is suggesting it" {
  tab = open_tab("/")
  reload_and_write_down(tab, "Tomato soup", "Went well")
  tab.visit("/supper?made=omelet")
  tab.click("Went well")
  tab.type("Which day was it?", "2027-03-02")
  tab.click("Save in the diary")
  expect tab.is_visible("That day hasn't come yet.") and saved(tab).suppers.size == 1
}

test "the blame is dropped if he changes the dish, or decides that it went well" {
  tab = open_tab("/supper?made=beef-stew")
  tab.click("So-so")
  tab.click("Browning")
  if each(true, false) {
    tab.type("Or pick from all the dishes", "Tomato soup")
  } else {
    tab.click("Went well")
  }

  tab.click("Save in the diary")
  expect saved(tab).suppers[0].trouble is none
}

test "a supper is dated by his own clock" {
  tab = open_blank_tab()
  tab.set_time_zone("Pacific/Honolulu")
  reload_and_write_down(tab, "Tomato soup", "Went well")
  expect "{saved(tab).suppers[0].day}" == "2027-02-28"
}

test "two tabs that are filled in together both get their supper in" {
  tabs = [open_tab("/supper?made=omelet"), open_tab("/supper?made=hash")]
  for tab in tabs { tab.click("Went well") }
  for tab in tabs { tab.click("Save in the diary") }
  expect saved(tabs[0]).suppers.map(it => it.dish_id) == ["omelet", "hash"]
}

test "he's asked before leaving a supper or a card that he has begun" {
  (address, field, question) = each(
    ("/supper", "A note for next time", "Leave without saving this supper?"),
    ("/dishes/new", "What goes in it?", "Leave without saving this card?"),
  )
  tab = open_tab(address)
  tab.click("Cancel")
  expect tab.browser_messages().is_empty()
  tab.back()
  tab.type(field, "Salt")
  tab.click("Cancel")
  expect tab.browser_messages() == [question]
}
