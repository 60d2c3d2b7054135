import json
import test_tabs { BrowserTab, css, open_tab }
import ../rules/diary { Diary }
import ./visits { write_down }

with test_tabs

const cut_short = `{"suppers": [`

fn open_with(key: Str, text: Str) -> BrowserTab {
  tab = open_tab("/diary")
  tab.store(:unsent, key, text)
  tab.reload()
  tab
}

fn is_warned(tab: BrowserTab) -> Bool { tab.count(css(".alert"), showing: "couldn't be read") == 1 }

fn download(tab: BrowserTab, button: Str) -> Text {
  before = tab.downloads().size
  tab.click(button)
  file = tab.downloads()[before]
  expect file.name.contains("damaged") == (button == "Save the damaged diary")
  file.text()
}

test "a damaged diary is his to save until he says to forget it" {
  tab = open_with("diary", cut_short)
  expect is_warned(tab) and not tab.is_visible("Save a copy") and tab.is_visible("Bring in a copy")
  expect download(tab, "Save the damaged diary") == cut_short

  write_down(tab, "Tomato soup", "Went well")
  tab.visit("/diary")
  expect is_warned(tab) and download(tab, "Save the damaged diary") == cut_short
  expect json.try_decode<Diary>(download(tab, "Save a copy"))?.suppers.size == 1

  tab.click("Forget it")
  tab.click("Keep it")
  expect is_warned(tab)
  tab.click("Forget it")
  tab.click("Yes, forget it")
  expect not is_warned(tab)
  tab.reload()
  expect not is_warned(tab) and tab.texts(css(".entry h3")) == ["Tomato soup"]
}
