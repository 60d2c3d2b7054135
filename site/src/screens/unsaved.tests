import test_tabs { BrowserTab, css, open_tab }
import ./visits { fill_in_supper }

with test_tabs

// Unlike `write_down`, this doesn't load the page again.
fn cook(tab: BrowserTab, dish_name: Str) {
  tab.click("Today")
  tab.click("Write down a supper")
  fill_in_supper(tab, dish_name, "Went well")
}

test "with a supper unsaved, a reload asks, and moving between screens doesn't" {
  tab = open_tab("/")
  tab.set_storage_full(true)
  cook(tab, "Tomato soup")
  tab.click("Skills")
  tab.click("Diary")
  tab.back()
  expect tab.address() == "/skills" and tab.browser_messages().is_empty()
  tab.reload()
  expect tab.browser_messages() == ["Leave site?"]
}

test "once a later save has taken in the unsaved supper, a reload asks nothing" {
  tab = open_tab("/")
  tab.set_storage_full(true)
  cook(tab, "Tomato soup")
  tab.set_storage_full(false)
  cook(tab, "Beef stew")
  tab.click("Diary")
  tab.reload()
  expect tab.browser_messages().is_empty()
  expect tab.texts(css(".entry h3")) == ["Beef stew", "Tomato soup"]
}
