// Which note is his last, when the days of the suppers can't tell.
import json
import test_tabs { BrowserTab, css, open_tab, wait }
import ../rules/diary { Diary }
import ../rules/examples { march }
import ../rules/supper { Supper }
import ./visits {
  cooked, open_diary, open_stored, reload_and_bring_in, reload_and_write_down, save_copy,
}

with test_tabs

fn omelet(id: Str, day_of_march: Int, note: Str) -> Supper {
  Supper { ..cooked(1, "omelet", note: note), id, day: march(day_of_march) }
}

fn last_note(tab: BrowserTab) -> Text {
  tab.visit("/dishes/omelet")
  tab.texts(css("blockquote")).join(", ")
}

fn days_later(tab: BrowserTab, days: Int) -> BrowserTab {
  tab.close()
  wait(24h * days)
  open_tab("/")
}

// Returns a tab of an empty browser that has brought in a new copy.
fn copied_from(tab: BrowserTab) -> BrowserTab {
  tab.reload()
  contents = save_copy(tab)
  other = open_tab("/", browser: "tablet")
  _ = reload_and_bring_in(other, contents)
  other
}

test "a misdated note stays behind the one that he wrote next, until he corrects it" {
  var tab = open_diary("/", [omelet("misdated", 4, "More salt")])
  reload_and_write_down(tab, "Cheese omelet", "Went well", note: "Less salt")
  expect last_note(tab) == "Less salt"
  tab = days_later(tab, 3)
  expect last_note(tab) == "Less salt"
  tab.click("Make this next")
  expect tab.texts(css(".best h2, .best blockquote")) == ["Cheese omelet", "Less salt"]

  tab = days_later(tab, 1)
  for device in [copied_from(tab), tab] {
    expect last_note(device) == "Less salt"
    device.click("Change Cheese omelet on Mar 4, 2027")
    device.type("A note for next time", "No salt")
    device.click("Save in the diary")
    expect last_note(device) == "No salt"
  }
}

test "a copy's note displaces his own only if it's from a later day" {
  (his_day, expected) = each((march(1), "Less salt"), (examples.february(28), "More salt"))
  tab = open_diary("/", [Supper { ..omelet("his", 1, "Less salt"), day: his_day }])
  var other = Diary()
  other.write(omelet("other", 1, "More salt"), march(1))
  expect reload_and_bring_in(tab, json.encode(other)) == "Added 1 supper and 0 cards."
  expect tab.texts(css(".note")).sorted() == ["Less salt", "More salt"]
  expect last_note(tab) == expected
  expect last_note(copied_from(tab)) == expected
}

test "a diary or a copy from an earlier version has the last notes that it had" {
  suppers = [omelet("a", 4, "Misdated"), omelet("b", 1, "First"), omelet("c", 1, "Second")]
  contents = `{"cards":[],"suppers":` + json.encode(suppers) + "}"
  tab = open_stored("/", contents)
  expect last_note(tab) == "Second"

  other = open_tab("/", browser: "tablet")
  _ = reload_and_bring_in(other, contents)
  expect last_note(other) == "Second"
  other.close()
  expect last_note(days_later(tab, 3)) == "Misdated"
}
