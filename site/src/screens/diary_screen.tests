import test_tabs { css, open_tab }
import ../rules/supper { Supper }
import ./visits { cooked, lumpy, open_diary, open_usual_diary, remove_first_supper, saved }

with test_tabs

test "the diary lists the suppers, newest first" {
  tab = open_diary("/diary", [cooked(3, "omelet"), cooked(1, "omelet", outcome: :badly), lumpy])
  expect tab.texts(css("hgroup p, main > h2"))
    == ["3 suppers so far, from 2 recipes.", "February 2027"]
  expect tab.texts(css("time")) == ["Wed 3", "Tue 2", "Mon 1"]
  expect tab.texts(css(".entry p"))
    == ["Went well.", "So-so. The trouble was making a sauce.", "Lumpy", "Went wrong."]
  tab.visit("/dishes/omelet")
  expect tab.texts(css("time")) == ["Wed 3", "Mon 1"]
}

test "an empty diary says what to do" {
  expect open_tab("/diary").has_text(css(".empty"), "Nothing is written here yet.")
}

test "earlier suppers are a press away, each under its own month and year" {
  first = cooked(1, "omelet")
  tab = open_diary("/diary", List.filled_by(41, i => Supper {
    ..first,
    id: "{i}",
    day: first.day.plus_months(i / 20 * -6) else first.day,
  }))

  expect tab.count(css(".entry")) == 40
  tab.click("Show earlier suppers")
  expect tab.texts(css("main > h2")) == ["February 2027", "August 2026", "February 2026"]
}

test "a correction changes only what he changed" {
  tab = open_diary("/diary", [lumpy])
  tab.click("Change Macaroni and cheese on Feb 2, 2027")
  expect tab.value("A note for next time") == "Lumpy"
  tab.type("A note for next time", "Add the milk slowly")
  tab.click("Save in the diary")
  expect saved(tab).suppers == [Supper { ..lumpy, note: "Add the milk slowly" }]
  expect tab.address() == "/diary"
}

test "a supper is removed only once he's sure" {
  tab = open_diary("/diary", [cooked(1, "omelet"), cooked(2, "hash")])
  tab.click("Remove Cheese omelet on Feb 1, 2027")
  tab.click("Keep it")
  expect tab.count(css(".entry")) == 2
  tab.click("Remove Cheese omelet on Feb 1, 2027")
  tab.click("Remove it")
  expect tab.texts(css(".entry h3")) == ["Corned beef hash"]
  tab.visit("/diary/omelet-1")
  expect tab.is_visible("That page isn't in the diary")
}

test "a form that was left open doesn't put back the note that he has since replaced" {
  left_open = open_diary("/diary/omelet-1", [cooked(1, "omelet", note: "More salt")])
  tab = open_tab("/diary/omelet-1")
  tab.type("A note for next time", "Less salt")
  tab.click("Save in the diary")
  left_open.click("So-so")
  left_open.click("Save in the diary")
  expect saved(tab).suppers == [cooked(1, "omelet", outcome: :so_so, note: "Less salt")]
}

test "a form that's open goes when another tab removes its supper" {
  typing = open_usual_diary()
  typing.click("Diary")
  typing.click("Change Boiled eggs and toast on Feb 20, 2027")
  typing.type("A note for next time", "Try eight")
  remove_first_supper(open_tab("/"))
  expect typing.is_visible("That page isn't in the diary")
  expect saved(typing).suppers == [cooked(21, "fried-egg")]
}
