import test_tabs { BrowserTab, css, in_row, open_tab, wait }
import ./visits { cooked, open_diary, reload_and_write_down }

with test_tabs

fn standing(tab: BrowserTab, label: Str) -> List<Text> {
  tab.visit("/skills")
  tab.texts(in_row(label, css(".stage, .evidence, .badge")))
}

test "each skill shows its stage, its good days and its plant" {
  tab = open_diary("/skills", [
    cooked(9, "ham-and-mash"),
    cooked(1, "boiled-eggs"),
    cooked(4, "baked-salmon"),
    cooked(4, "baked-potato"),
    cooked(6, "baked-salmon"),
    cooked(7, "fried-egg", outcome: :badly),
  ])
  expect tab.texts(css(".eyebrow")) == ["1 dependable · 2 growing · 9 to come"]
  expect standing(tab, "Boiling") == ["Dependable", "4 good days, last on Feb 9, 2027"]
  expect standing(tab, "Using the oven") == ["Taking hold", "2 of 3 good days, last on Feb 6, 2027"]
  expect standing(tab, "Mashing") == ["Shown once", "1 of 3 good days, last on Feb 9, 2027"]
  expect standing(tab, "Frying") == ["Had a go"] and standing(tab, "Chopping") == ["Not tried yet"]
  expect tab.attribute(in_row("Using the oven", css(".herb-pot")), "data-stage") == "taking_hold"
}

test "three good suppers in a day count once, and three days make a skill dependable" {
  set_time_limit(120s)
  tab = open_tab("/")
  for _ in 0..3 {
    reload_and_write_down(tab, "Fried egg on toast", "Went well")
  }

  expect tab.texts(css(".tonight li")) == ["Frying went right for the first time."]
  wait(24h)
  expect tab.count(css(".tonight")) == 0
  reload_and_write_down(tab, "Fried egg on toast", "Went well")
  expect tab.texts(css(".tonight li")) == ["Frying is taking hold."]
  wait(24h)
  reload_and_write_down(tab, "Cheese omelet", "Went well")
  expect tab.texts(css(".tonight li"))
    == ["Frying is now dependable.", "Whisking went right for the first time."]
}

test "bad suppers leave a skill dependable" {
  tab = open_diary("/", List.filled_by(3, i => cooked(i + 1, "fried-egg")))
  reload_and_write_down(tab, "Cheese omelet", "Went wrong")
  expect tab.has_text(css(".tonight"), "You haven't lost") and tab.count(css(".tonight li")) == 0
  expect standing(tab, "Frying") == ["Dependable", "3 good days, last on Feb 3, 2027"]
  reload_and_write_down(tab, "Fried egg on toast", "Went wrong")
  expect standing(tab, "Frying")
    == ["Dependable", "3 good days, last on Feb 3, 2027", "Tricky lately"]
}
