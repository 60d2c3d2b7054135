import json
import random
import test_tabs { BrowserTab, css, open_tab, wait }
import ../rules/diary { Diary }
import ./visits {
  open_stored, reload_and_add_card, reload_and_write_down, saved, store_diary, write_down,
}

with test_tabs

const cut_short = `{"suppers": [`

// Opens Diary with a damaged diary that has already been moved out of the way.
fn open_set_aside(text: Str) -> BrowserTab {
  tab = open_tab("/diary")
  tab.store(:unsent, "diary.unread", text)
  tab.reload()
  tab
}

fn is_warned(tab: BrowserTab) -> Bool { tab.count(css(".alert"), showing: "couldn't be read") == 1 }

fn download(tab: BrowserTab, button: Str) -> Text {
  // Chromium drops the eleventh download in one second.
  wait(1s)
  before = tab.downloads().size
  tab.click(button)
  file = tab.downloads()[before]
  expect file.name.contains("damaged") == (button == "Save the damaged diary")
  file.text()
}

test "he's told if the saved diary is damaged" {
  tab = open_stored("/", cut_short)
  expect tab.has_text(css(".alert"), "couldn't be read")
}

test "a damaged diary is his to save until he says to forget it" {
  tab = open_stored("/diary", cut_short)
  expect is_warned(tab) and not tab.is_visible("Save a copy") and tab.is_visible("Bring in a copy")
  expect download(tab, "Save the damaged diary") == cut_short

  reload_and_write_down(tab, "Tomato soup", "Went well")
  tab.visit("/diary")
  expect is_warned(tab) and download(tab, "Save the damaged diary") == cut_short
  expect json.try_decode<Diary>(download(tab, "Save a copy"))?.suppers.size == 1

  tab.click("Forget it")
  tab.click("Keep it")
  expect is_warned(tab)
  tab.click("Forget it")
  tab.click("Yes, forget it")
  expect not is_warned(tab)
  tab.reload()
  expect not is_warned(tab) and tab.texts(css(".entry h3")) == ["Tomato soup"]
}

test "a card alone is enough for a copy to be offered beside the warning" {
  tab = open_set_aside(cut_short)
  expect not tab.is_visible("Save a copy")
  reload_and_add_card(tab, "Scones", "Bake them")
  tab.click("Diary")
  expect is_warned(tab) and download(tab, "Save a copy").contains("Scones")
}

test "forgetting a damaged diary keeps a supper that there was no room for" {
  tab = open_stored("/diary", cut_short)
  tab.set_storage_full(true)
  write_down(tab, "Tomato soup", "Went well")
  tab.set_storage_full(each(true, false))
  tab.click("Forget it")
  tab.click("Yes, forget it")
  tab.set_storage_full(false)
  write_down(tab, "Beef stew", "Went well")
  expect saved(tab).suppers.map(it => it.dish_name) == ["Tomato soup", "Beef stew"]
  expect tab.count(css(".alert")) == 0
}

test "his yes doesn't take a supper that another tab saved while he was being asked" {
  tab = open_stored("/diary", cut_short)
  tab.click("Forget it")
  other = open_tab("/")
  reload_and_write_down(other, "Tomato soup", "Went well")
  tab.click("Yes, forget it")
  expect not is_warned(tab) and not is_warned(other) and saved(tab).suppers.size == 1
}

test "his yes doesn't take a diary that was damaged while he was being asked" {
  tab = open_set_aside("The first")
  tab.click("Forget it")
  store_diary(tab, cut_short, is_heard: each(true, false))
  tab.click("Yes, forget it")
  expect download(tab, "Save the damaged diary") == cut_short
}

test "damage that a sleeping tab missed is found at its next change" {
  tab = open_tab("/")
  store_diary(tab, cut_short, is_heard: false)
  choose_another_dish(tab)
  expect download(tab, "Save the damaged diary") == cut_short
}

test "several damaged diaries are offered one at a time, from the latest" {
  tab = open_tab("/")
  for number in 1..=11 {
    store_diary(tab, "Number {number}")
    choose_another_dish(tab)
  }

  expect tab.has_text(css(".alert"), "There are 11 damaged diaries here.")
  for number in reverse 1..=11 {
    expect download(tab, "Save the damaged diary") == "Number {number}"
    tab.click("Forget it")
    tab.click("Yes, forget it")
  }

  expect not is_warned(tab) and tab.stored_keys(:unsent) == ["diary"]
}

type Step = damage | change | change_elsewhere | move | reload | fill_or_free | decline | forget

// The texts are ones that a careless reader would trim, mend or take for nothing.
const damaged_texts: List<Text> = [cut_short, "", " Crème brûlée\r\n", "null", `{"suppers": 7}`]
const screens: List<Text> = ["Today", "Path", "Skills", "Dishes", "Diary"]

fn choose_another_dish(tab: BrowserTab) {
  tab.click("Today")
  tab.click(css(".other:first-child button"))
}

test "whatever happens, each damaged text is kept until he forgets it, and the latest is on offer" {
  set_time_limit(120s)
  var rng = random.new(each(0..6))
  tab = if each(false, true) {
    open_set_aside("The first")
  } else {
    open_stored("/diary", "The first")
  }

  var kept: List<Text> = ["The first"], unused = damaged_texts, is_full = false
  for step in 0..20 {
    match Step.all[rng.below(Step.all.size)] {
      // If one hasn't been set aside yet, the test itself would destroy it.
      :damage => if not kept.any(it => it == tab.stored(:unsent, "diary")) {
        text = unused.pop() else "Damaged at step {step}"
        store_diary(tab, text)
        kept.push(text)
      }
      :change => choose_another_dish(tab)
      :change_elsewhere => {
        other = open_tab("/")
        choose_another_dish(other)
        other.close()
      }
      :move => tab.click(screens[rng.below(screens.size)])
      :reload => tab.reload()
      :fill_or_free => {
        is_full = not is_full
        tab.set_storage_full(is_full)
      }
      :decline => if not kept.is_empty() {
        tab.click("Forget it")
        tab.click("Keep it")
      }
      :forget => if not kept.is_empty() {
        tab.click("Forget it")
        tab.click("Yes, forget it")
        _ = kept.pop()
      }
    }

    expect is_warned(tab) == not kept.is_empty()
    if kept.last() is some(text) { expect download(tab, "Save the damaged diary") == text }
  }
}
