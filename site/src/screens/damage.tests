import json
import random
import test_tabs { BrowserTab, css, open_tab }
import ../rules/diary { Diary }
import ./visits { write_down }

with test_tabs

const cut_short = `{"suppers": [`

fn open_with(key: Str, text: Str) -> BrowserTab {
  tab = open_tab("/diary")
  tab.store(:unsent, key, text)
  tab.reload()
  tab
}

fn is_warned(tab: BrowserTab) -> Bool { tab.count(css(".alert"), showing: "couldn't be read") == 1 }

fn download(tab: BrowserTab, button: Str) -> Text {
  before = tab.downloads().size
  tab.click(button)
  file = tab.downloads()[before]
  expect file.name.contains("damaged") == (button == "Save the damaged diary")
  file.text()
}

test "a damaged diary is his to save until he says to forget it" {
  tab = open_with("diary", cut_short)
  expect is_warned(tab) and not tab.is_visible("Save a copy") and tab.is_visible("Bring in a copy")
  expect download(tab, "Save the damaged diary") == cut_short

  write_down(tab, "Tomato soup", "Went well")
  tab.visit("/diary")
  expect is_warned(tab) and download(tab, "Save the damaged diary") == cut_short
  expect json.try_decode<Diary>(download(tab, "Save a copy"))?.suppers.size == 1

  tab.click("Forget it")
  tab.click("Keep it")
  expect is_warned(tab)
  tab.click("Forget it")
  tab.click("Yes, forget it")
  expect not is_warned(tab)
  tab.reload()
  expect not is_warned(tab) and tab.texts(css(".entry h3")) == ["Tomato soup"]
}

type Step = damage | change | change_elsewhere | move | reload | fill_or_free | decline | forget

// The texts are ones that a careless reader would trim, mend or take for nothing.
const damaged_texts: List<Text> = [cut_short, "", " Crème brûlée\r\n", "null", `{"suppers": 7}`]
const screens: List<Text> = ["Today", "Path", "Skills", "Dishes", "Diary"]

fn choose_another_dish(tab: BrowserTab) {
  tab.click("Today")
  tab.click(css(".other:first-child button"))
}

test "whatever happens, the latest damaged text is on offer exactly until he forgets it" {
  set_time_limit(120s)
  var rng = random.new(each(0..6))
  tab = open_with(each("diary", "diary.unread"), "The first")
  var latest: Text? = "The first", is_full = false
  for _ in 0..20 {
    match Step.all[rng.below(Step.all.size)] {
      :damage => {
        latest = damaged_texts[rng.below(damaged_texts.size)]
        tab.store(:unsent, "diary", latest)
      }
      :change => choose_another_dish(tab)
      :change_elsewhere => {
        other = open_tab("/")
        choose_another_dish(other)
        other.close()
      }
      :move => tab.click(screens[rng.below(screens.size)])
      :reload => tab.reload()
      :fill_or_free => {
        is_full = not is_full
        tab.set_storage_full(is_full)
      }
      :decline => if latest is not none {
        tab.click("Forget it")
        tab.click("Keep it")
      }
      :forget => if latest is not none {
        tab.click("Forget it")
        tab.click("Yes, forget it")
        latest = none
      }
    }

    expect is_warned(tab) == (latest is not none)
    if latest is some(text) { expect download(tab, "Save the damaged diary") == text }
  }
}
