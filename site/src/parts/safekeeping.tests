import json
import test_tabs { css, in_row, open_tab, wait }
import time { Date }
import ../rules/diary { Diary }
import ../rules/dish { Dish }
import ../rules/examples { made }
import ../rules/recipe { Recipe }
import ../rules/supper { Supper }
import ../screens/visits {
  bring_in, cooked, diary_text, lumpy, open_diary, open_stored, open_usual_diary,
  reload_and_add_card, reload_and_bring_in, reload_and_write_down, save_copy, saved,
}

with test_tabs

test "a copy is named for its day, and he's told where to look for it" {
  tab = open_usual_diary()
  _ = save_copy(tab)
  expect tab.downloads().map(it => it.name) == ["dish-diary-2027-03-01.json"]
  expect tab.texts(css(".report")) == ["Look for the copy in your downloads."]
}

test "a copy carries the diary to another device, and keeps what's there" {
  old_tab =
    open_diary("/", [cooked(1, "omelet", note: "Lovely"), cooked(2, "hash")], missed_id: "quiche")
  reload_and_add_card(old_tab, "Scones", "Bake them")
  contents = save_copy(old_tab)

  tab = open_tab("/", browser: "tablet")
  reload_and_write_down(tab, "Tomato soup", "Went well")
  expect reload_and_bring_in(tab, contents)
    == "Added 2 suppers and 1 card. The dish you miss is now Bacon quiche."
  expect reload_and_bring_in(tab, contents) == "Added 0 suppers and 0 cards."
  expect tab.texts(css(".entry h3, .note"))
    == ["Tomato soup", "Corned beef hash", "Cheese omelet", "Lovely"]
  expect saved(tab).missed_id == "quiche"
}

test "a copy's card with no skills, or with an id from the book, is left out, and he's told" {
  tab = open_tab("/")
  contents = `{"suppers": [], "cards": [`
    + `{"dish": {"id": "trifle", "name": "Trifle", "skills": []}},`
    + `{"dish": {"id": "boiled-eggs", "name": "Wellington", "skills": ["oven", "pastry"]}},`
    + `{"dish": {"id": "scones", "name": "Scones", "skills": ["oven"]}}]}`
  expect reload_and_bring_in(tab, contents)
    == "Added 0 suppers and 1 card. Left out 2 damaged cards."
  expect saved(tab).cards.map(it => it.dish.name) == ["Scones"]
  tab.click("Today")
  expect tab.texts(css(".best h2, .other h3"))
    == ["Scones", "Boiled eggs and toast", "Buttered spaghetti"]
}

test "a copy's supper from tomorrow waits for its day, and doesn't hide tonight's note" {
  tab = open_tab("/")
  var other = Diary()
  for day in [1, 2] {
    date = Date.of(2027, 3, day) else panic("March has that day")
    other.write(Supper { ..cooked(day, "omelet", note: "More salt"), day: date }, date)
  }

  contents = json.encode(other)
  expect reload_and_bring_in(tab, contents)
    == "Added 1 supper and 0 cards. Left out 1 supper dated after today, which is March 1, 2027 by this device's clock."
  reload_and_write_down(tab, "Cheese omelet", "Went well", note: "Less salt")
  expect reload_and_bring_in(tab, contents)
    .starts_with("Added 0 suppers and 0 cards. Left out 1 supper")
  tab.visit("/dishes/omelet")
  expect tab.texts(css("blockquote")) == ["Less salt"]

  tab.close()
  wait(24h)
  expect reload_and_bring_in(open_tab("/"), contents) == "Added 1 supper and 0 cards."
}

test "some other file changes nothing" {
  tab = open_diary("/", [cooked(1, "omelet")])
  expect reload_and_bring_in(tab, each("Dear Walter", `{}`).bytes)
    .contains("isn't a copy of a diary")
  expect saved(tab).suppers.size == 1
}

test "a copy that's brought in while another tab has a supper half written loses neither" {
  writing = open_tab("/supper?made=hash")
  writing.click("Went well")
  var other = Diary()
  omelet = cooked(1, "omelet")
  other.write(omelet, omelet.day)
  expect reload_and_bring_in(open_tab("/"), json.encode(other)) == "Added 1 supper and 0 cards."
  writing.click("Save in the diary")
  expect saved(writing).suppers.map(it => it.dish_id) == ["omelet", "hash"]
}

test "a copy's card or supper that no link could lead to is left out, and he's told" {
  tab = open_tab("/")
  contents = `{"cards": [{"dish": {"id": "..", "name": "Scones", "skills": ["oven"]}}],`
    + `"suppers": [{"id": "", "day": "2027-02-01", "dish_id": "omelet", "dish_name": "Omelet",`
    + `"skills": ["frying"], "outcome": "well"}]}`
  expect reload_and_bring_in(tab, contents)
    == "Added 0 suppers and 0 cards. Left out 1 damaged card. Left out 1 damaged supper."
}

test "whatever ids a copy has, all that comes in can be opened" {
  set_time_limit(120s)
  separator = each("", "/", "\\")
  parts: List<Text> = ["", ".", "..", "a"]
  ids = Set.of(parts.flat_map(head => parts.map(tail => "{head}{separator}{tail}"))).keys()
  suppers = ids.map(id => Supper { ..cooked(1, "omelet"), id, dish_name: "Supper [{id}]" })
  cards = ids.map(id => Recipe { dish: Dish { id, name: "Card [{id}]", skills: [:oven] } })

  tab = open_tab("/")
  _ = reload_and_bring_in(tab, diary_text(suppers, cards))
  kept = saved(tab)
  plain = "a{separator}a"
  expect kept.suppers.any(it => it.id == plain) and kept.cards.any(it => it.dish.id == plain)
  for supper in kept.suppers {
    tab.click("Change {supper.dish_name} on Feb 1, 2027")
    expect tab.value("Or pick from all the dishes") == "omelet"
    tab.back()
  }

  tab.click("Dishes")
  for it in kept.cards {
    tab.click(css(".tile", showing: it.dish.name))
    expect tab.texts(css("h1")) == [it.dish.name]
    tab.back()
  }
}

test "he's told when a copy has a supper differently, and keeps his own" {
  tab = open_diary("/", [cooked(1, "omelet", note: "Less salt"), cooked(2, "hash")])
  reload_and_add_card(tab, "Scones", "Bake them")
  before = saved(tab)
  contents = json.encode(before)
  expect reload_and_bring_in(tab, contents.replace("Less salt", "More salt"))
    == "Added 0 suppers and 0 cards. Kept your own version of 1 supper and 0 cards that the copy has differently."
  expect saved(tab) == before
  expect reload_and_bring_in(tab, contents) == "Added 0 suppers and 0 cards."
}

const scones = Recipe { dish: Dish { id: "scones", name: "Scones", skills: [:oven, :pastry] } }

// Each version gets an id of its own, and he has the original under every one of those ids.
fn report_on(suppers: List<Supper>, cards: List<Recipe>) -> Text {
  var his_suppers = List.filled(suppers.size, lumpy), his_cards = List.filled(cards.size, scones)
  var copied_suppers = suppers, copied_cards = cards
  for i in 0..suppers.size { (his_suppers[i].id, copied_suppers[i].id) = ("{i}", "{i}") }
  for i in 0..cards.size {
    (his_cards[i].dish.id, copied_cards[i].dish.id) = ("{i}", "{i}")
  }

  tab = open_stored("/", diary_text(his_suppers, his_cards))
  report = reload_and_bring_in(tab, diary_text(copied_suppers, copied_cards))
  expect saved(tab).suppers == his_suppers and saved(tab).cards == his_cards
  report
}

test "a difference in any part that he enters is counted" {
  expect report_on(
    [
      lumpy,
      Supper { ..lumpy, day: cooked(3, "macaroni").day },
      Supper { ..lumpy, dish_id: "quiche" },
      Supper { ..lumpy, outcome: :badly },
      Supper { ..lumpy, trouble: none },
      Supper { ..lumpy, note: "" },
    ],
    [
      scones,
      Recipe { ..scones, dish: Dish { ..scones.dish, name: "Buns" } },
      Recipe { ..scones, dish: Dish { ..scones.dish, skills: [:oven] } },
      Recipe { ..scones, picture: :tart },
      Recipe { ..scones, takes: "Ages" },
      Recipe { ..scones, author: "Ruth" },
      Recipe { ..scones, ingredients: ["Flour"] },
      Recipe { ..scones, method: ["Knead"] },
    ],
  )
    == "Added 0 suppers and 0 cards. Kept your own version of 5 suppers and 7 cards that the copy has differently."
}

test "a difference in what the page fills in isn't counted" {
  expect report_on(
    [Supper { ..lumpy, dish_name: "Macaroni" }, Supper { ..lumpy, skills: [:sauce] }],
    [Recipe { ..scones, dish: Dish { ..scones.dish, skills: [:pastry, :oven] } }],
  ) == "Added 0 suppers and 0 cards."
}

test "the report says what was added, kept and left out, and counts nothing twice" {
  tab = open_stored("/", diary_text([lumpy], [scones]))
  hash = cooked(1, "hash")
  contents = diary_text(
    [hash, Supper { ..hash, note: "Twice" }, Supper { ..hash, id: "" }],
    [Recipe { ..scones, author: "Ruth" }, Recipe { ..scones, author: "Mother" }],
  )
  expect reload_and_bring_in(tab, contents)
    == "Added 1 supper and 0 cards. Kept your own version of 0 suppers and 1 card that the copy has differently. Left out 1 damaged supper."
}

test "a copy's card with the name of one of his is another dish, with its own notes" {
  theirs = Recipe { dish: Dish { ..scones.dish, id: "other-scones" } }
  tab = open_stored("/diary", diary_text([made(1, scones.dish, note: "Hotter")], [scones]))
  expect bring_in(tab, diary_text([made(2, theirs.dish, note: "More milk")], [theirs]))
    == "Added 1 supper and 1 card."
  tab.click("Dishes")
  expect tab.texts(in_row("Your recipe cards", css("strong"))) == ["Scones", "Scones"]
  tab.visit("/dishes/scones")
  expect tab.texts(css("blockquote")) == ["Hotter"]
  tab.visit("/dishes/other-scones")
  expect tab.texts(css("blockquote")) == ["More milk"]
}
