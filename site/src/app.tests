import test_tabs { css, open_tab }
import ./screens/visits { saved }

with test_tabs

test "an unknown address leads back to today" {
  tab = open_tab("/pantry")
  tab.click("Go back to today")
  expect tab.address() == "/"
}

test "the sample can be written in, and leaves his own diary alone" {
  tab = open_tab("/")
  tab.click("Look around a sample diary")
  tab.click("Write down a supper")
  tab.type("Or pick from all the dishes", "Ruth's rainy day soup")
  tab.click("Went well")
  tab.click("Save in the diary")
  expect tab.texts(css(".tonight li")) == ["Simmering is taking hold."]
  tab.click("Go to my own diary")
  expect tab.is_visible("Learn to cook, one supper at a time") and saved(tab).suppers.is_empty()
}

test "no run of clicks and typing makes the page panic" {
  set_time_limit(120s)
  tab = open_tab("/")
  tab.click("Look around a sample diary")
  tab.click(each("Today", "Path", "Dishes", "Diary"))
  tab.run_random_steps(80)
}

test "every screen fits a small phone" {
  tab = open_tab("/")
  tab.resize(340, 700)
  for link in [
    "Look around a sample diary",
    "Write down a supper",
    "Path",
    "Macaroni and cheese",
    "Skills",
    "Dishes",
    "Add a recipe card",
    "Diary",
  ] {
    tab.click(link)
    expect not tab.overflows_horizontally(css("html"))
  }
}
