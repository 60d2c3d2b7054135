// What he has to read is in the window, on a phone and on a desk. These tests run in Chromium.
import json
import test_tabs { BrowserTab, css, open_tab }
import time { Date }
import ../rules/dish { Dish }
import ../rules/examples { march }
import ../rules/recipe { Recipe }
import ../rules/supper { Supper }
import ./changes { Change, make_change, open_full_diary }
import ./visits { bring_in, cooked, diary_text, open_diary, open_usual_diary, plan_suppers }

with test_tabs

const warning = css(".unsaved")
const report = css(".report")

// Whether all of the target is in the window, and clear of all that stays put as the page scrolls.
fn is_in_view(tab: BrowserTab, target: Str, height: Int = 800) -> Bool {
  box = tab.bounding_box(target)
  covers = tab.bounding_boxes(css(".shell > header, nav, .unsaved")).filter(it => it != box)
  box.x >= 0.0
    and box.x + box.width <= tab.bounding_box(css("html")).width
    and box.y >= 0.0
    and box.y + box.height <= F64(height)
    and not covers.any(it => it.overlaps(box))
}

fn january_suppers(count: Int) -> List<Supper> {
  List.filled_by(count, i => {
    day = Date.of(2027, 1, 1 + i % 31) else panic("January has that day")
    Supper { ..cooked(1, "omelet"), id: "january-{i}", day }
  })
}

const early = Supper { ..cooked(1, "hash"), day: march(2) }
const unfit = Recipe { dish: Dish { id: "trifle", name: "Trifle", skills: [] } }

test "the report of a long copy is in view, and so is the warning if it couldn't be saved" {
  set_time_limit(120s)
  is_full = each(false, true)
  tab = if is_full { open_usual_diary() } else { open_tab("/") }
  tab.resize(each(390, 1280), 800)
  tab.set_storage_full(is_full)
  tab.click("Diary")
  tab.focus("Bring in a copy")
  expect bring_in(tab, diary_text(january_suppers(30) + [early], [unfit]))
    == "Added 30 suppers and 0 cards. Left out 1 damaged card. Left out 1 supper dated after today, which is March 1, 2027 by this device's clock."
  expect is_in_view(tab, report)
  if is_full { expect is_in_view(tab, warning) }
}

test "the warning is in view with the dish that he chose, and leaves him the list to use" {
  set_time_limit(120s)
  tab = open_usual_diary()
  tab.resize(each(390, 1280), 800)
  tab.set_storage_full(true)
  tab.click("Make this instead: Buttered spaghetti")
  expect is_in_view(tab, warning)
  expect is_in_view(tab, css(".best h2", text: "Buttered spaghetti"))

  plan_suppers(tab, 4)
  expect is_in_view(tab, warning)
  expect tab.texts(warning)[0]
    .ends_with("A copy doesn't keep your plan, so print the shopping list too.")
  things = tab.texts(css(".item strong"))
  ends: List<Text> = [things[0], things[things.size - 1]]
  for thing in ends {
    tab.click(css(".item strong", text: thing))
    expect is_in_view(tab, warning)
  }

  expect tab.texts(css("input:checked + .item strong")) == ends
  tab.click("Print the list")
  expect is_in_view(tab, "Print the list")
}

test "whatever he changed, the warning is in view" {
  set_time_limit(120s)
  tab = open_full_diary()
  tab.resize(each(390, 1280), 800)
  tab.set_storage_full(true)
  make_change(tab, Change.all[each(0..Change.all.size)])
  expect is_in_view(tab, warning)
}

test "however long the diary and the report, all of the report is in view" {
  set_time_limit(120s)
  his = january_suppers(each(1, 12))
  tab = open_diary("/", his)
  tab.resize(each(390, 1280), 800)
  is_full = each(false, true)
  tab.set_storage_full(is_full)
  plan_suppers(tab, 2)
  tab.click("Diary")

  // This has something for every sentence that a report can have.
  changed = Supper { ..his[0], note: "Changed" }
  longest = json.merged(
    diary_text([changed, early, Supper { ..changed, id: "" }] + january_suppers(50), [unfit]),
    `{"missed_id": "baked-salmon", "turned_down": ["quiche", "beef-stew"]}`,
  )
  for contents in [longest, "Dear Walter", "Dear Walter"] {
    tab.focus("Write down a supper")
    _ = bring_in(tab, contents)
    expect is_in_view(tab, report)
    if is_full { expect is_in_view(tab, warning) }
  }
}

test "the report is in view even if choosing the file is the first thing that he does" {
  set_time_limit(120s)
  tab = open_tab("/diary")
  tab.resize(each(390, 1280), 800)
  _ = bring_in(tab, diary_text(january_suppers(30), [unfit]))
  expect is_in_view(tab, report)
}

test "the notice of a supper that he has just saved doesn't cover the report" {
  set_time_limit(120s)
  tab = open_diary("/diary", january_suppers(1))
  tab.resize(each(390, 1280), 800)
  tab.click("Change Cheese omelet on Jan 1, 2027")
  tab.click("Save in the diary")
  _ = bring_in(tab, diary_text(january_suppers(30) + [early], [unfit]))
  notice = tab.bounding_box(css("[data-kind=success]"))
  expect is_in_view(tab, report) and not notice.overlaps(tab.bounding_box(report))
}

test "on every screen, the warning stays in view and covers nothing that he moves to" {
  set_time_limit(120s)
  (width, height) = each((390, 800), (1280, 800), (800, 360))
  tab = open_usual_diary()
  tab.resize(width, height)
  tab.set_storage_full(true)
  plan_suppers(tab, 2)
  for link in ["Today", "Show me the recipe", "Week", "Path", "Dishes", "Diary"] {
    tab.click(link)
    tab.scroll_by(css("h1"), 0.0, 10_000.0)
    expect is_in_view(tab, warning, height: height)

    // Going up the page is what would bring a control in under the warning.
    tab.focus("Diary")
    controls = css("main :is(a, button, select, input:not([type=file]))")
    count = min(tab.count(controls), 12)
    for _ in 0..count { tab.press("tab") }
    for _ in 0..count {
      expect not tab.bounding_box(css(":focus")).overlaps(tab.bounding_box(warning))
      tab.press("shift+tab")
    }
  }
}

test "what's wrong with a form is in view, though he pressed Enter at the top of it" {
  set_time_limit(120s)
  (address, field) = each(("/dishes/new", "What's the dish called?"), ("/supper", "Went well"))
  tab = open_tab(address)
  tab.resize(each(390, 1280), 800)
  tab.press_in(field, "enter")
  expect is_in_view(tab, css("form .alert"))
}
