import json
import test_tabs { css, open_tab }
import ../rules/diary { Diary }
import ../rules/dish { Dish }
import ../rules/examples { march }
import ../rules/recipe { Recipe }
import ../rules/supper { Supper }
import ./visits {
  bring_in, cooked, diary_text, open_stored, open_usual_diary, reload_and_bring_in, saved,
}

with test_tabs

const eggs = cooked(20, "boiled-eggs", note: "Ten minutes is right")
const fried_egg = cooked(21, "fried-egg")
const gravy = Recipe { dish: Dish { id: "gravy", name: "Ruth's gravy", skills: [:sauce] } }
const refusal = "That file isn't a copy of a diary, so nothing was changed."

// Its plan was made on March 1.
fn usual_copy() -> Diary {
  var diary = Diary()
  for supper in [eggs, fried_egg] { diary.write(supper, march(1)) }
  diary.save_card(gravy)
  diary.plan_suppers(2, ["hash"], march(1))
  diary
}

fn damaged_copy(sound: Str, damaged: Str) -> Text {
  text = json.encode(usual_copy())
  expect text.split_text(sound).list().size == 2
  text.replace(sound, damaged)
}

test "a damaged supper is left out of a copy, and the rest comes in" {
  contents = each(
    damaged_copy("2027-02-21", "2027-01-32"),
    damaged_copy(`["frying"],"outcome":"well"`, `["frying"]`),
  )
  tab = open_tab("/")
  expect reload_and_bring_in(tab, contents)
    == "Added 1 supper and 1 card. Left out 1 damaged supper."
  expect tab.texts(css(".entry h3, .note")) == ["Boiled eggs and toast", "Ten minutes is right"]
}

test "a card with an unknown skill is left out, and a damaged plan keeps nothing out" {
  (contents, report) = each(
    (damaged_copy("sauce", "grilling"), "Added 2 suppers and 0 cards. Left out 1 damaged card."),
    (damaged_copy("2027-03-01", "2027-01-32"), "Added 2 suppers and 1 card."),
  )
  expect reload_and_bring_in(open_tab("/"), contents) == report
}

test "an entry that's null, or has a part twice, is damaged too, however the file is laid out" {
  contents = damaged_copy(`"suppers":[`, `"suppers":[null,{"id":"a","id":"b"},`)
  expect reload_and_bring_in(open_tab("/"), each(copy contents, json.pretty(contents)))
    == "Added 2 suppers and 1 card. Left out 2 damaged suppers."
}

test "a copy that's cut short, or lacks either list, is refused" {
  whole = json.encode(usual_copy())
  contents = each(
    whole.first_bytes(whole.size - 9),
    `{}`,
    `[[], []]`,
    damaged_copy(`"suppers"`, `"dinners"`),
    damaged_copy(`"cards"`, `"recipes"`),
    damaged_copy(`"cards"`, `"cards":null,"recipes"`),
    damaged_copy(`"suppers"`, `"suppers":7,"dinners"`),
  )
  tab = open_tab("/")
  expect reload_and_bring_in(tab, contents) == refusal and tab.stored(:unsent, "diary") is none
}

test "a copy that has one of its other parts twice is refused" {
  tab = open_usual_diary()
  before = saved(tab)
  contents = `{"suppers": [], "cards": [], "turned_down": ["hash"], "turned_down": ["quiche"]}`
  expect reload_and_bring_in(tab, contents) == refusal and saved(tab) == before
}

test "a supper that's both damaged and dated after today is counted once, as damaged" {
  suppers = [
    eggs,
    Supper { ..eggs, id: "", day: march(2) },
    Supper { ..eggs, id: "tomorrow", day: march(2) },
    Supper { ..eggs, id: "later", day: march(3) },
  ]
  cards = [
    Recipe { dish: Dish { ..gravy.dish, skills: [:sauce, :sauce] } },
    Recipe { dish: Dish { ..gravy.dish, id: "new" } },
  ]
  expect bring_in(open_tab("/diary"), diary_text(suppers, cards))
    == "Added 1 supper and 0 cards. Left out 2 damaged cards. Left out 1 damaged supper. Left out 2 suppers dated after today, which is March 1, 2027 by this device's clock."
}

test "a saved diary with one damaged supper is still kept whole, and warned of" {
  text = damaged_copy("2027-02-21", "2027-01-32")
  tab = open_stored("/diary", text)
  expect tab.has_text(css(".alert"), "couldn't be read") and tab.count(css(".entry")) == 0
  tab.click("Save the damaged diary")
  expect tab.downloads()[0].text() == text
}

test "a missed card that was damaged is named only once a mended copy brings it" {
  var diary = usual_copy()
  diary.miss("gravy")
  mended = json.encode(diary)
  tab = open_tab("/")
  expect reload_and_bring_in(tab, mended.replace("sauce", "grilling"))
    == "Added 2 suppers and 0 cards. Left out 1 damaged card."
  expect reload_and_bring_in(tab, mended)
    == "Added 0 suppers and 1 card. The dish you miss is now Ruth's gravy."
  expect saved(tab).cards == [gravy]
}

test "while a missed card is awaited, another copy's dish to miss isn't taken" {
  unfit = Recipe { dish: Dish { ..gravy.dish, skills: [] } }
  tab = open_tab("/diary")
  expect bring_in(tab, json.merged(diary_text([], [unfit]), `{"missed_id": "gravy"}`))
    == "Added 0 suppers and 0 cards. Left out 1 damaged card."
  expect bring_in(tab, `{"suppers": [], "cards": [], "missed_id": "beef-stew"}`)
    == "Added 0 suppers and 0 cards."
  tab.click("Path")
  expect tab.is_visible("Is there a dish you miss?")
  tab.click("Diary")
  expect bring_in(tab, diary_text([], [gravy]))
    == "Added 0 suppers and 1 card. The dish you miss is now Ruth's gravy."
}

// This has something in each part of a diary.
fn full_copy() -> Diary {
  var diary = usual_copy()
  diary.write(Supper { ..eggs, id: "earlier", day: cooked(1, "hash").day }, cooked(1, "hash").day)
  diary.tick(diary.needs_to_buy()[..1])
  diary.miss("quiche")
  for id in ["omelet", "beef-stew"] { diary.turn_down(id) }
  diary.choose("hash", march(1))
  diary
}

// The path to each value that's inside `tree`, at any depth.
fn paths_in(tree: json.Tree) -> List<List<Text>> {
  parts: List<(Text, json.Tree)> = match tree {
    :list(items) => List.filled_by(items.size, i => ("{i}", items[i]))
    :object(it) => List.filled_by(it.names.size, i => (it.names[i], it.values[i]))
    else => []
  }

  var paths = List<List<Text>>()
  for (step, part) in parts {
    paths.push([step])
    for rest in paths_in(part) { paths.push([step] + rest) }
  }

  paths
}

test "wherever a copy is damaged, only that entry is lost, and a supper or a card is counted" {
  whole = full_copy()
  expect whole.behind.size == 1 and whole.plan.size == 1 and whole.ticks.size == 1
  var tree = json.parse(json.encode(whole)).tree()
  paths = paths_in(tree).filter(it => it != ["suppers"] and it != ["cards"])
  path = paths[each(0..paths.size)]

  // No part of a diary can be a Bool.
  expect tree.put_at(path.map(step => step[..]), :bool(true))
  tab = open_tab("/")
  report = reload_and_bring_in(tab, tree.json())
  kept = saved(tab)

  var suppers = whole.suppers, cards = whole.cards, turned_down = whole.turned_down
  match (path[0][..], path.get(1)?.to_int()) {
    ("suppers", some(at)) => _ = suppers.remove(at)
    ("cards", some(at)) => _ = cards.remove(at)
    ("turned_down", some(at)) => _ = turned_down.remove(at)
    ("turned_down", none) => turned_down.clear()
    else => {}
  }

  expect kept.suppers == suppers and kept.cards == cards and kept.turned_down == turned_down
  expect kept.missed_id == if path[0] == "missed_id" { none } else { whole.missed_id }
  if path[0] != "suppers" and path[0] != "behind" { expect kept.behind == whole.behind }
  expect report.contains("Left out 1 damaged supper.") == (path[0] == "suppers")
  expect report.contains("Left out 1 damaged card.") == (path[0] == "cards")
}
