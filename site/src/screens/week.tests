import test_tabs { BrowserTab, css, open_tab, wait }
import ./dish_names { eggs, mash, potato, salad, salmon, sandwich, spaghetti }
import ./visits {
  fill_in_supper, open_plan_of, open_usual_diary, plan_suppers, planned, reload_and_write_down,
  remove_first_supper, saved, swap,
}

with test_tabs

fn suggested_with_marks(tab: BrowserTab) -> List<Text> {
  tab.click("Today")
  tab.texts(css(".best h2, .other h3, .on-plan"))
}

fn marked(names: [Text]) -> List<Text> { names.flat_map(name => [name, "On your plan"]) }

test "he plans four suppers, and tops them up to seven" {
  tab = open_plan_of(4)
  expect tab.texts(css(".planned h3, .takes, .news")) == [
    salad, "15 minutes", "One new skill: chopping.",
    spaghetti, "20 minutes", "Nothing new to learn.",
    potato, "1¼ hours, mostly waiting", "One new skill: using the oven.",
    sandwich, "10 minutes", "Nothing new to learn.",
  ]
  expect tab.attribute(css(".planned:first-child .dish-picture"), "data-picture") == "salad"
  expect tab.texts(css(".report")) == [""]

  before = saved(tab)
  plan_suppers(tab, 2)
  expect saved(tab) == before and tab.is_visible("You already have 4 suppers planned.")

  plan_suppers(tab, 7)
  tab.reload()
  expect planned(tab) == [salad, spaghetti, potato, sandwich, mash, eggs, salmon]
  expect tab.texts(css(".news, blockquote"))[4..] == [
    "One new skill: mashing.",
    "Nothing new to learn.",
    "Ten minutes is right",
    "One new skill: using the oven.",
  ]
  tab.click(salmon)
  expect tab.address() == "/dishes/baked-salmon"
}

test "with an empty diary the dishes run out, and planning changes no skill" {
  tab = open_tab("/week")
  expect tab.is_visible("Nothing is planned yet.")
  plan_suppers(tab, 7)
  expect planned(tab) == [eggs, spaghetti, salad, "Fried egg on toast", sandwich, potato]
  expect tab.texts(css(".report")) == ["There are no more dishes within reach yet."]
  tab.click("Take off {salad}")
  expect planned(tab) == [eggs, spaghetti, "Fried egg on toast", sandwich, potato]
  expect tab.texts(css(".report")) == [""]
  tab.click("Skills")
  expect tab.texts(css(".stage")) == List.filled(12, Text("Not tried yet"))
}

test "a dish that's put out of reach keeps its place, until it's within reach again" {
  set_time_limit(120s)
  tab = open_plan_of(7)
  remove_first_supper(tab)
  expect planned(tab) == [salad, spaghetti, potato, sandwich, mash, eggs, salmon]
  expect tab.texts(css(".is-waiting :is(h3, .news, strong)")) == [
    mash,
    "New skills: boiling and mashing.",
    "Not yet",
    salmon,
    "New skills: boiling and using the oven.",
    "Not yet",
  ]
  expect tab.texts(css(".news"))[1] == "One new skill: boiling."
  expect tab.count(css("blockquote")) == 0

  reload_and_write_down(tab, spaghetti, "Went well")
  tab.click("Week")
  expect planned(tab) == [salad, potato, sandwich, mash, eggs, salmon]
  expect not tab.is_visible("Not yet")
}

test "Today offers the planned dishes first, in their order" {
  tab = open_usual_diary()
  expect suggested_with_marks(tab) == [salad, potato, spaghetti]
  plan_suppers(tab, 2)
  expect suggested_with_marks(tab) == marked([salad, spaghetti]) + [potato]
  plan_suppers(tab, 4)
  expect suggested_with_marks(tab) == marked([salad, spaghetti, potato])
}

test "the plan outlasts a late supper, a bad night and the days, and only his choice comes first" {
  tab = open_plan_of(4)
  tab.visit("/supper")
  tab.type("Which day was it?", "2027-02-28")
  fill_in_supper(tab, spaghetti, "Went well")
  reload_and_write_down(tab, salad, "Went wrong")
  expect suggested_with_marks(tab) == marked([spaghetti, potato, sandwich])

  tab.close()
  wait(96h)
  later = open_tab("/")
  expect later.has_text(css("hgroup"), "March 5")
  expect suggested_with_marks(later) == marked([spaghetti, potato, sandwich])
  later.click("Make this instead: {sandwich}")
  expect suggested_with_marks(later) == marked([sandwich, spaghetti, potato])
  later.click("Week")
  expect planned(later) == [spaghetti, potato, sandwich]
}

test "a dish that's waiting is off Today" {
  tab = open_plan_of(7)
  for name in [salad, spaghetti, potato] { tab.click("Take off {name}") }
  expect suggested_with_marks(tab) == marked([sandwich, mash, eggs])
  remove_first_supper(tab)
  expect suggested_with_marks(tab) == marked([sandwich, eggs]) + [spaghetti]
}

test "with every planned dish waiting, there's nothing to buy, and Today marks none" {
  tab = open_plan_of(7)
  for name in [salad, spaghetti, potato, sandwich, eggs] { tab.click("Take off {name}") }
  remove_first_supper(tab)
  expect tab.texts(css(".planned :is(h3, .waiting strong)")) == [mash, "Not yet", salmon, "Not yet"]
  expect tab.is_visible("There's nothing to buy until a planned dish is within reach.")
  expect suggested_with_marks(tab) == [eggs, spaghetti, sandwich]
}

test "the dish that he has chosen is the first to be planned" {
  tab = open_usual_diary()
  tab.click("Make this instead: {potato}")
  plan_suppers(tab, 3)
  expect planned(tab) == [potato, spaghetti, salad]
}

test "Swap offers each unplanned dish that's within reach, with its note, and keeps the place" {
  tab = open_plan_of(4)
  tab.click("Swap {spaghetti}")
  expect tab.texts(css(".swaps strong")).sorted() == [
    salmon, eggs, "Buttery rice with peas", "Cheese omelet", "Corned beef hash",
    "Fried egg on toast", mash, "Macaroni and cheese", "Pancakes for supper", "Sausages and beans",
  ]
  expect tab.texts(css(".swaps blockquote")) == ["Ten minutes is right"]
  tab.click("Cancel")
  expect planned(tab) == [salad, spaghetti, potato, sandwich]

  swap(tab, spaghetti, eggs)
  expect planned(tab) == [salad, eggs, potato, sandwich] and tab.count(css(".swaps")) == 0
}

test "Swap says so when there's nothing to swap for" {
  tab = open_tab("/")
  plan_suppers(tab, 6)
  expect not tab.is_visible("There are no more dishes within reach yet.")
  tab.click("Swap {eggs}")
  expect tab.is_visible("There are no more dishes within reach yet.")
}

test "the sample can be planned, and saves nothing" {
  tab = open_tab("/")
  tab.click("Look around a sample diary")
  plan_suppers(tab, 7)
  expect planned(tab).size == 7 and tab.stored(:unsent, "diary") is none
  tab.click("Go to my own diary")
  tab.click("Week")
  expect planned(tab).is_empty()
}

test "on a phone, a swap or a take-off leaves him where he was in the plan" {
  set_time_limit(120s)
  tab = open_plan_of(7)
  tab.resize(340, 700)
  swap(tab, spaghetti, "Cheese omelet")
  expect 0.0 < tab.bounding_box("Swap Cheese omelet").y < 700.0
  tab.click("Take off Cheese omelet")
  expect 0.0 < tab.bounding_box("Swap {potato}").y < 700.0
}

test "in Swap, the pictures line up at the left, and so do the names" {
  set_time_limit(120s)
  tab = open_plan_of(4)
  tab.resize(each(1280, 340), 700)
  tab.click("Swap {spaghetti}")
  pictures = tab.bounding_boxes(css(".swaps .dish-picture"))
  names = tab.bounding_boxes(css(".swaps strong"))
  expect pictures.size == 10 and pictures.all(it => it.x == pictures[0].x)
  expect names.size == 10 and names.all(it => it.x == names[0].x)
  expect pictures[0].x < tab.bounding_boxes(css(".swaps button"))[0].x + 24.0
}
