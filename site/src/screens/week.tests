import test_tabs { BrowserTab, css, open_tab }
import ./visits { open_plan_of, plan_suppers, saved, write_down }

with test_tabs

const salad = "Ham and cheese salad"
const spaghetti = "Buttered spaghetti"
const potato = "Baked potato with cheese"
const sandwich = "Grilled cheese sandwich"
const mash = "Ham and mashed potatoes"
const eggs = "Boiled eggs and toast"
const salmon = "Baked salmon and new potatoes"

fn planned(tab: BrowserTab) -> List<Text> { tab.texts(css(".planned h3")) }

test "he plans four suppers, and tops them up to seven" {
  tab = open_plan_of(4)
  expect tab.texts(css(".planned h3, .takes, .news")) == [
    salad, "15 minutes", "One new skill: chopping.",
    spaghetti, "20 minutes", "Nothing new to learn.",
    potato, "1¼ hours, mostly waiting", "One new skill: using the oven.",
    sandwich, "10 minutes", "Nothing new to learn.",
  ]
  expect tab.attribute(css(".planned:first-child .dish-picture"), "data-picture") == "salad"
  expect tab.texts(css(".report")) == [""]

  before = saved(tab)
  plan_suppers(tab, 2)
  expect saved(tab) == before and tab.is_visible("You already have 4 suppers planned.")

  plan_suppers(tab, 7)
  tab.reload()
  expect planned(tab) == [salad, spaghetti, potato, sandwich, mash, eggs, salmon]
  expect tab.texts(css(".news, blockquote"))[4..] == [
    "One new skill: mashing.",
    "Nothing new to learn.",
    "Ten minutes is right",
    "One new skill: using the oven.",
  ]
  tab.click(salmon)
  expect tab.address() == "/dishes/baked-salmon"
}

test "with an empty diary the dishes run out, and planning changes no skill" {
  tab = open_tab("/week")
  expect tab.is_visible("Nothing is planned yet.")
  plan_suppers(tab, 7)
  expect planned(tab) == [eggs, spaghetti, salad, "Fried egg on toast", sandwich, potato]
  expect tab.texts(css(".report")) == ["There are no more dishes within reach yet."]
  tab.click("Take off {salad}")
  expect planned(tab) == [eggs, spaghetti, "Fried egg on toast", sandwich, potato]
  expect tab.texts(css(".report")) == [""]
  tab.click("Skills")
  expect tab.texts(css(".stage")) == List.filled(12, Text("Not tried yet"))
}

test "a dish that's put out of reach keeps its place, until it's within reach again" {
  tab = open_plan_of(7)
  tab.click("Diary")
  tab.click("Remove {eggs} on Feb 20, 2027")
  tab.click("Remove it")
  tab.click("Week")
  expect planned(tab) == [salad, spaghetti, potato, sandwich, mash, eggs, salmon]
  expect tab.texts(css(".is-waiting :is(h3, .news, strong)")) == [
    mash,
    "New skills: boiling and mashing.",
    "Not yet",
    salmon,
    "New skills: boiling and using the oven.",
    "Not yet",
  ]
  expect tab.texts(css(".news"))[1] == "One new skill: boiling."
  expect tab.count(css("blockquote")) == 0

  write_down(tab, spaghetti, "Went well")
  tab.click("Week")
  expect planned(tab) == [salad, potato, sandwich, mash, eggs, salmon]
  expect not tab.is_visible("Not yet")
}

test "the sample can be planned, and saves nothing" {
  tab = open_tab("/")
  tab.click("Look around a sample diary")
  plan_suppers(tab, 7)
  expect planned(tab).size == 7 and tab.stored(:unsent, "diary") is none
  tab.click("Go to my own diary")
  tab.click("Week")
  expect planned(tab).is_empty()
}
