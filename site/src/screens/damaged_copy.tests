import json
import test_tabs { css, open_tab }
import ../rules/diary { Diary }
import ../rules/dish { Dish }
import ../rules/examples { march }
import ../rules/recipe { Recipe }
import ./visits { choose_copy, cooked, saved }

with test_tabs

const eggs = cooked(20, "boiled-eggs", note: "Ten minutes is right")
const fried_egg = cooked(21, "fried-egg")
const gravy = Recipe { dish: Dish { id: "gravy", name: "Ruth's gravy", skills: [:sauce] } }
const refusal = "That file isn't a copy of a diary, so nothing was changed."

// Its plan was made on March 1.
fn usual_copy() -> Diary {
  var diary = Diary()
  for supper in [eggs, fried_egg] { diary.write(supper, march(1)) }
  diary.save_card(gravy)
  diary.plan_suppers(2, ["hash"], march(1))
  diary
}

fn damaged_copy(sound: Str, damaged: Str) -> Text {
  text = json.encode(usual_copy())
  expect text.split_text(sound).list().size == 2
  text.replace(sound, damaged)
}

test "a damaged supper is left out of a copy, and the rest comes in" {
  contents = each(
    damaged_copy("2027-02-21", "2027-01-32"),
    damaged_copy(`["frying"],"outcome":"well"`, `["frying"]`),
  )
  tab = open_tab("/")
  expect choose_copy(tab, contents) == "Added 1 supper and 1 card. Left out 1 damaged supper."
  expect tab.texts(css(".entry h3, .note")) == ["Boiled eggs and toast", "Ten minutes is right"]
}

test "a card with an unknown skill is left out, and a damaged plan keeps nothing out" {
  (contents, report) = each(
    (damaged_copy("sauce", "grilling"), "Added 2 suppers and 0 cards. Left out 1 damaged card."),
    (damaged_copy("2027-03-01", "2027-01-32"), "Added 2 suppers and 1 card."),
  )
  expect choose_copy(open_tab("/"), contents) == report
}

test "a copy that's cut short, or lacks either list, is refused" {
  whole = json.encode(usual_copy())
  contents = each(
    whole.first_bytes(whole.size - 9),
    `{}`,
    `[[], []]`,
    damaged_copy(`"suppers"`, `"dinners"`),
    damaged_copy(`"cards"`, `"recipes"`),
    damaged_copy(`"cards"`, `"cards":null,"recipes"`),
    damaged_copy(`"suppers"`, `"suppers":7,"dinners"`),
  )
  tab = open_tab("/")
  expect choose_copy(tab, contents) == refusal and tab.stored(:unsent, "diary") is none
}

test "a saved diary with one damaged supper is still kept whole, and warned of" {
  text = damaged_copy("2027-02-21", "2027-01-32")
  tab = open_tab("/diary")
  tab.store(:unsent, "diary", text)
  tab.reload()
  expect tab.has_text(css(".alert"), "couldn't be read") and tab.count(css(".entry")) == 0
  tab.click("Save the damaged diary")
  expect tab.downloads()[0].text() == text
}

test "a missed card that was damaged is named only once a mended copy brings it" {
  var diary = usual_copy()
  diary.miss("gravy")
  mended = json.encode(diary)
  tab = open_tab("/")
  expect choose_copy(tab, mended.replace("sauce", "grilling"))
    == "Added 2 suppers and 0 cards. Left out 1 damaged card."
  expect choose_copy(tab, mended)
    == "Added 0 suppers and 1 card. The dish you miss is now Ruth's gravy."
  expect saved(tab).cards == [gravy]
}
