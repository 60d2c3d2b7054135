import json
import test_tabs { css, open_tab }
import ../rules/diary { Diary }
import ./changes { Change, make_change, open_full_diary }
import ./visits {
  bring_in, open_usual_diary, plan_suppers, planned, reload_and_bring_in, reload_and_write_down,
  save_copy, saved, turn_down, write_down,
}

with test_tabs

test "he's told if a supper couldn't be saved, and can still keep a copy of it" {
  tab = open_tab("/")
  tab.set_storage_full(true)
  reload_and_write_down(tab, "Tomato soup", "Went well")
  expect tab.has_text(css(".alert"), "couldn't save") and not tab.is_visible("It's in the diary.")
  expect save_copy(tab).contains("Tomato soup")

  tab.set_storage_full(false)
  write_down(tab, "Beef stew", "Went well")
  expect saved(tab).suppers.map(it => it.dish_name) == ["Tomato soup", "Beef stew"]
  expect tab.count(css(".alert")) == 0 and tab.is_visible("It's in the diary.")
}

test "with a supper unsaved, a reload asks, and moving between screens doesn't" {
  tab = open_tab("/")
  tab.set_storage_full(true)
  write_down(tab, "Tomato soup", "Went well")
  tab.click("Skills")
  tab.click("Diary")
  tab.back()
  expect tab.address() == "/skills" and tab.browser_messages().is_empty()
  tab.reload()
  expect tab.browser_messages() == ["Leave site?"]
}

test "once a later save has taken in the unsaved supper, a reload asks nothing" {
  tab = open_tab("/")
  tab.set_storage_full(true)
  write_down(tab, "Tomato soup", "Went well")
  tab.set_storage_full(false)
  write_down(tab, "Beef stew", "Went well")
  tab.click("Diary")
  tab.reload()
  expect tab.browser_messages().is_empty()
  expect tab.texts(css(".entry h3")) == ["Beef stew", "Tomato soup"]
}

test "whatever he changed, a reload asks exactly when the change wasn't saved" {
  set_time_limit(120s)
  is_full = each(true, false)
  tab = open_full_diary()
  before = saved(tab)
  tab.set_storage_full(is_full)
  make_change(tab, Change.all[each(0..Change.all.size)])
  tab.reload()
  expect (saved(tab) == before) == is_full
  expect tab.browser_messages().size == if is_full { 1 } else { 0 }
}

test "the sample asks nothing, but doesn't hide that his own change is unsaved" {
  has_own_change = each(false, true)
  tab = open_tab("/")
  tab.set_storage_full(true)
  if has_own_change { make_change(tab, :choice) }
  tab.click("Look around a sample diary")
  write_down(tab, "Tomato soup", "Went well")
  tab.reload()
  expect tab.browser_messages().size == if has_own_change { 1 } else { 0 }
}

test "a tab that another has overtaken goes on asking, and he recovers by a copy" {
  tab = open_tab("/")
  tab.set_storage_full(true)
  write_down(tab, "Tomato soup", "Went well")
  tab.set_storage_full(false)
  write_down(open_tab("/"), "Beef stew", "Went well")
  write_down(tab, "Cheese omelet", "Went well")
  expect tab.has_text(css(".alert"), "couldn't save")

  contents = save_copy(tab)
  tab.reload()
  expect tab.browser_messages() == ["Leave site?"]
  _ = bring_in(tab, contents)
  expect saved(tab).suppers.map(it => it.dish_name) == ["Beef stew", "Tomato soup", "Cheese omelet"]
}

const warning = "This browser couldn't save your last change. Before you close the page, go to Diary and save a copy. A copy restores only new suppers and cards, so note any other change on paper."
const warning_with_plan = "{warning} A copy doesn't keep your plan, so print the shopping list too."

test "the warning says to print the list just while he has a plan" {
  tab = open_usual_diary()
  tab.set_storage_full(true)
  turn_down(tab, "Baked salmon and new potatoes")
  expect tab.texts(css(".unsaved")) == [warning]
  plan_suppers(tab, 4)
  for name in planned(tab) {
    expect tab.texts(css(".unsaved")) == [warning_with_plan]
    tab.click("Take off {name}")
  }

  expect tab.texts(css(".unsaved")) == [warning]
}

test "in the sample, the warning goes by his own plan and not by the sample's" {
  has_own_plan = each(false, true)
  tab = open_tab("/")
  tab.set_storage_full(true)
  make_change(tab, if has_own_plan { :plan } else { :choice })
  tab.click("Today")
  tab.click("Look around a sample diary")
  if not has_own_plan { plan_suppers(tab, 2) }
  expect tab.texts(css(".unsaved")) == [if has_own_plan { warning_with_plan } else { warning }]
}

test "he's told beforehand that a copy won't restore a corrected note" {
  tab = open_usual_diary()
  tab.set_storage_full(true)
  tab.click("Diary")
  tab.click("Change Boiled eggs and toast on Feb 20, 2027")
  tab.type("A note for next time", "Try eight")
  tab.click("Save in the diary")
  expect tab.texts(css(".unsaved")) == [warning]

  contents = save_copy(tab)
  tab.set_storage_full(false)
  expect reload_and_bring_in(tab, contents)
    == "Added 0 suppers and 0 cards. Kept your own version of 1 supper and 0 cards that the copy has differently."
  expect tab.texts(css(".note")) == ["Ten minutes is right"]
}

test "whatever he changed, a copy restores it or he was told to note it on paper" {
  set_time_limit(120s)
  change = Change.all[each(0..Change.all.size)]
  tab = open_full_diary()
  tab.set_storage_full(true)
  make_change(tab, change)
  told = tab.texts(css(".unsaved"))
  contents = save_copy(tab)
  tab.set_storage_full(false)
  _ = reload_and_bring_in(tab, contents)

  is_restored = saved(tab) == json.decode<Diary>(contents)
  if change is :supper | :new_card { expect is_restored }
  expect is_restored or told == [warning_with_plan]
}
