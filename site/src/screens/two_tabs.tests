// Two corrections to different parts of a supper or a card must come out the same whether the
// second form was opened before the first was saved, or after.
import json
import test_tabs { BrowserTab, css, open_tab, role }
import ../rules/diary { Diary }
import ../rules/examples { dish_of, march }
import ../rules/recipe { Recipe }
import ../rules/supper { Supper }
import ./visits { diary_text, lumpy, open_stored, saved, store_diary }

with test_tabs

type Correction = fill(label: Text, text: Text) | pick(target: Text)

// Gives the diary once both corrections have been saved, each in a tab of its own.
fn after_both(address: Str, first: Correction, second: Correction, is_left_open: Bool) -> Diary {
  var start = Diary()
  start.write(lumpy, lumpy.day)
  start.save_card(Recipe { dish: dish_of("scones", [:oven]), method: ["Bake them"] })

  (one, other) = (open_tab("/"), open_tab("/"))
  store_diary(one, json.encode(start))
  one.visit(address)
  if is_left_open { other.visit(address) }
  correct(one, first)
  if not is_left_open { other.visit(address) }
  correct(other, second)

  diary = saved(other)
  one.close()
  other.close()
  diary
}

fn correct(tab: BrowserTab, correction: Correction) {
  match correction {
    :fill(label, text) => tab.type(label, text)
    :pick(target) => tab.click(target)
  }

  tab.click(if tab.is_visible("Save the card") { "Save the card" } else { "Save in the diary" })
}

fn expect_neither_is_lost(address: Str, corrections: [Correction], first: Int) {
  second = corrections[(first + 1) % corrections.size]
  expect after_both(address, corrections[first], second, true)
    == after_both(address, corrections[first], second, false)
}

test "a correction to any part of a supper outlasts one from a form that was already open" {
  set_time_limit(120s)
  corrections: List<Correction> = [
    :fill("A note for next time", "Stir"),
    :pick("Boiling"),
    :fill("Which day was it?", "2027-02-03"),
    :fill("Or pick from all the dishes", "Sausages, mash and gravy"),
    :pick("Went wrong"),
  ]
  expect_neither_is_lost("/diary/macaroni-2", corrections, each(0..corrections.size))
}

test "a correction to any part of a card outlasts one from a form that was already open" {
  set_time_limit(120s)
  corrections: List<Correction> = [
    :fill("What's the dish called?", "Buns"),
    :fill("Whose recipe is it?", "Ruth"),
    :fill("How long does it take?", "Ages"),
    :fill("What goes in it?", "Flour"),
    :fill("What does the card say to do?", "Knead"),
    :pick(role(:checkbox, "Making pastry")),
    :pick(role(:radio, "Beef stew")),
  ]
  expect_neither_is_lost("/dishes/scones/change", corrections, each(0..corrections.size))
}

test "a form that's open can be saved once another tab has mended its supper's day" {
  misdated = Supper { ..lumpy, day: march(5) }
  tab = open_stored("/diary/macaroni-2", diary_text([misdated], []))
  tab.type("A note for next time", "Stir")
  store_diary(tab, diary_text([lumpy], []), is_heard: each(true, false))
  tab.click("Save in the diary")
  expect saved(tab).suppers == [Supper { ..lumpy, note: "Stir" }] and tab.address() == "/diary"
}

test "a form that's open is refused once another tab has dated its supper after today" {
  misdated = Supper { ..lumpy, day: march(5) }
  tab = open_stored("/diary/macaroni-2", diary_text([lumpy], []))
  tab.type("A note for next time", "Stir")
  store_diary(tab, diary_text([misdated], []), is_heard: each(true, false))
  tab.click("Save in the diary")
  expect saved(tab).suppers == [misdated] and tab.value("A note for next time") == "Stir"
  expect tab.texts(css("form .alert")) == ["That day hasn't come yet."]
}
