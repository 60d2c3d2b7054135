import random
import test_tabs { css, open_tab }
import ./book/book
import ./rules/skill { Skill }
import ./rules/supper { Outcome, Supper }
import ./screens/visits { cooked, open_diary, plan_suppers, saved }

with test_tabs

test "an unknown address leads back to today" {
  tab = open_tab("/pantry")
  tab.click("Go back to today")
  expect tab.address() == "/"
}

test "the sample can be written in, and leaves his own diary alone" {
  tab = open_tab("/")
  tab.click("Look around a sample diary")
  tab.click("Write down a supper")
  tab.type("Or pick from all the dishes", "Ruth's rainy day soup")
  tab.click("Went well")
  tab.click("Save in the diary")
  expect tab.texts(css(".tonight li")) == ["Simmering is taking hold."]
  tab.click("Go to my own diary")
  expect tab.is_visible("Learn to cook, one supper at a time") and saved(tab).suppers.is_empty()
}

test "no run of clicks and typing makes the page panic" {
  set_time_limit(120s)
  tab = open_tab("/")
  tab.click("Look around a sample diary")
  tab.click(each("Today", "Week", "Path", "Dishes", "Diary"))
  tab.run_random_steps(80)
}

test "every screen fits a small phone" {
  tab = open_tab("/")
  tab.resize(340, 700)
  for link in [
    "Look around a sample diary",
    "Write down a supper",
    "Week",
    "Plan my suppers",
    "Path",
    "Macaroni and cheese",
    "Skills",
    "Dishes",
    "Add a recipe card",
    "Diary",
  ] {
    tab.click(link)
    expect not tab.overflows_horizontally(css("html"))
  }
}

// There are few days and dishes, so that suppers often share them.
const usual_dishes: List<Text> = ["boiled-eggs", "chopped-salad", "fried-egg", "hash", "macaroni"]

fn random_suppers(count: Int) -> List<Supper> {
  var rng = random.new(count)
  List.filled_by(count, i => {
    outcome = Outcome.all[rng.below(3)]
    made = cooked(1 + rng.below(4), usual_dishes[rng.below(usual_dishes.size)], outcome: outcome)
    Supper {
      ..made,
      id: "{i}",
      trouble: if outcome != :well and rng.below(2) == 0 { made.skills.last() } else { none },
      note: if rng.below(3) > 0 { "Note {i}" } else { "" },
    }
  })
}

// These two work the rules out afresh from README.md, and call none of the code that they check.
fn count_good_days(suppers: [Supper], skill: Skill) -> Int {
  good = suppers
    .filter(it => it.skills.has(skill))
    .filter(
      it => it.outcome == :well
        or (it.outcome == :so_so and it.trouble is not none and it.trouble != skill)
    )
  Set.of(good.map(it => it.day)).size
}

fn last_note(suppers: [Supper], dish_name: Str) -> Text? {
  noted = suppers.filter(it => it.dish_name == dish_name and it.note != "")
  noted.sorted_by(it => it.day).last()?.note
}

test "whatever he has cooked, what the screens draw keeps the rules" {
  set_time_limit(120s)
  suppers = random_suppers(each(0, 2, 4, 6, 9, 13, 18, 24, 40))
  tab = open_diary("/", suppers, missed_id: "pot-pie")
  var known = Skill.all.filter(skill => count_good_days(suppers, skill) > 0)

  suggested = tab.texts(css(".best h2, .other h3"))
  expect Set.of(suggested).size == 3
  for name in suggested { expect skills_beyond(known, name).size <= 1 }
  expect tab.texts(css("blockquote")) == suggested.filter_map(name => last_note(suppers, name))

  tab.click("Path")
  ahead = tab.texts(css(".ahead h2"))
  expect ahead.last() == "Chicken pot pie"
  expect tab.texts(css("blockquote")) == ahead.filter_map(name => last_note(suppers, name))
  for i, words in tab.texts(css(".ahead p")) {
    added = skills_beyond(known, ahead[i])
    expect added.map(skill => "Adds one skill: {skill.phrase}.") == [words]
    known.extend(added)
  }

  tab.click("Skills")
  expect tab.texts(css(".stage")).map(label => label == "Dependable")
    == Skill.all.map(skill => count_good_days(suppers, skill) >= 3)

  plan_suppers(tab, 6)
  planned = tab.texts(css(".planned h3"))
  shown = Skill.all.filter(skill => count_good_days(suppers, skill) > 0)
  expect Set.of(planned).size == 6
  for name in planned { expect skills_beyond(shown, name).size <= 1 }
  expect tab.texts(css("blockquote")) == planned.filter_map(name => last_note(suppers, name))
  tab.click("Today")
  expect tab.texts(css(".best h2, .other h3")) == planned[..3]
  expect tab.texts(css("blockquote")) == planned[..3].filter_map(name => last_note(suppers, name))
}

fn skills_beyond(known: [Skill], dish_name: Str) -> List<Skill> {
  dish = book.dishes.first_where(it => it.name == dish_name) else panic("that isn't in the book")
  dish.skills.filter(skill => not known.has(skill))
}
