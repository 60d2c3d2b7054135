import ./examples { dish_of, february, made }
import ./history

const soup = dish_of("soup", [:simmering])

test "a supper can't be written for a day that hasn't come" {
  var diary = Diary()
  expect diary.write(made(3, soup), february(2)) fails DayHasNotCome {}
  diary.write(made(2, soup), february(2))
  expect history.next_supper_day(diary.suppers, february(2)) == february(3)
  expect history.next_supper_day(diary.suppers, february(3)) == february(3)
}

test "writing a supper again corrects it in its place" {
  var diary = Diary()
  for supper in [made(1, soup), made(2, soup), made(1, soup, note: "Salt")] {
    diary.write(supper, february(9))
  }

  expect diary.suppers.map(supper => supper.note) == ["Salt", ""]
}

test "removing a card keeps its suppers, and ends the path to it" {
  var diary = Diary()
  diary.save_card(Recipe { dish: soup })
  diary.miss("soup")
  diary.write(made(1, soup), february(1))
  diary.remove_card("soup")
  expect diary.cards.is_empty() and diary.missed_id is none
  expect progress.shown_skills(diary.suppers) == [:simmering]
}

test "a choice outlasts a supper that's written late, but not the next one" {
  var diary = Diary()
  diary.choose("stew", february(5))
  diary.write(made(4, soup), february(5))
  expect diary.chosen_id(february(5)) == "stew"
  diary.write(made(5, soup), february(5))
  expect diary.chosen_id(february(5)) is none
}

test "changing or removing one card leaves the others, and the path to another" {
  var diary = Diary()
  for id in ["scones", "soup", "trifle"] { diary.save_card(Recipe { dish: dish_of(id, [:oven]) }) }
  diary.miss("trifle")
  diary.save_card(Recipe { dish: soup })
  expect diary.cards.map(card => card.dish)
    == [dish_of("scones", [:oven]), soup, dish_of("trifle", [:oven])]
  diary.remove_card("soup")
  expect diary.cards.map(card => card.dish.id) == ["scones", "trifle"]
  expect diary.missed_id == "trifle"
}

test "a card can't be saved with no skills, or with an id from the book" {
  var diary = Diary()
  diary.save_card(Recipe { dish: soup })
  unfit = each(dish_of("soup", []), dish_of("omelet", [:frying]))
  expect diary.save_card(Recipe { dish: unfit }) fails UnfitCard {}
  expect diary.cards == [Recipe { dish: soup }]
}

test "a copy adds what's missing, once and in its order, and changes nothing of his" {
  (his, first, second) = (made(2, soup, note: "Mine"), made(4, soup), made(1, soup))
  scones = Recipe { dish: dish_of("scones", [:oven]) }
  var diary = Diary { suppers: [his], cards: [Recipe { dish: soup }], missed_id: "soup" }
  other = Diary {
    suppers: [made(5, soup), first, made(2, soup), second, made(4, soup, note: "Twice")],
    cards: [Recipe { dish: soup, author: "Ruth" }, scones, Recipe { ..scones, author: "Twice" }],
    missed_id: "scones",
    choice: Choice { dish_id: "scones", day: february(4) },
  }

  _ = diary.bring_in(other, february(4))
  expect diary == Diary {
    suppers: [his, first, second],
    cards: [Recipe { dish: soup }, scones],
    missed_id: "soup",
  }
}

// An evening is the day by a clock that may be wrong, how late it's written, and if it has a note.
fn diary_of(device: Str, evenings: [(u8, Bool, Bool)]) -> Diary {
  var diary = Diary()
  for i, (clock, is_late, has_note) in evenings {
    today = 2 + clock % 4
    note = if has_note { "{device} {i}" } else { "" }
    supper = made(if is_late { today - 1 } else { today }, soup, note: note)
    diary.write(Supper { ..supper, id: "{device}-{i}" }, february(today))
  }

  diary
}

fn last_on_soup(diary: Diary) -> Supper? {
  history.last_noted(diary.suppers, diary.behind, "soup", february(9))
}

test "a copy's last note takes over exactly when it's from a later day, and copies keep that" (
  here: List<(u8, Bool, Bool)>,
  there: List<(u8, Bool, Bool)>,
) {
  var diary = diary_of("here", here)
  other = diary_of("there", there)
  (his, theirs) = (last_on_soup(diary), last_on_soup(other))
  is_later = his is none or (his is some(a) and theirs is some(b) and b.day > a.day)
  expected = if is_later { theirs } else { his }
  _ = diary.bring_in(other, february(9))
  expect last_on_soup(diary) == expected

  var fresh = Diary()
  _ = fresh.bring_in(diary, february(9))
  expect last_on_soup(fresh) == expected
}

const misdated = made(4, soup, note: "Misdated")
const tonight = made(1, soup, note: "Tonight")

fn written_in_order(suppers: [Supper]) -> Diary {
  var diary = Diary()
  for supper in suppers { diary.write(supper, supper.day) }
  diary
}

test "only a correction to its day or its note brings a misdated note forward" {
  (corrected, expected) = each(
    (Supper { ..misdated, note: "Corrected" }, "Corrected"),
    (Supper { ..misdated, day: february(3) }, "Misdated"),
    (Supper { ..misdated, outcome: :so_so }, "Tonight"),
    (misdated, "Tonight"),
    (Supper { ..tonight, day: february(2), note: "Reworded" }, "Reworded"),
    (Supper { ..tonight, day: february(4) }, "Tonight"),
  )
  var diary = written_in_order([misdated, tonight])
  diary.write(corrected, february(5))
  expect last_on_soup(diary)?.note == expected
}

test "a misdated note is the last again once the other is gone" {
  var diary = written_in_order([misdated, tonight])
  match each(0..3) {
    0 => diary.remove_supper(tonight.id)
    1 => diary.write(Supper { ..tonight, note: "" }, february(1))
    else => diary.write(Supper { ..tonight, dish_id: "stew" }, february(1))
  }

  expect last_on_soup(diary) == misdated
}

test "a note that he adds to tonight's supper afterward stays ahead too" {
  at_first = each(Supper { ..tonight, note: "" }, Supper { ..tonight, dish_id: "stew" })
  expect last_on_soup(written_in_order([misdated, at_first])) == misdated
  expect last_on_soup(written_in_order([misdated, at_first, tonight])) == tonight
}

test "a misdated note stays behind, whichever of the two a copy brings" {
  both = written_in_order([misdated, tonight])
  var diary = written_in_order([each(misdated, tonight)])
  _ = diary.bring_in(both, february(2))
  _ = diary.bring_in(both, february(5))
  expect diary.suppers.size == 2 and last_on_soup(diary) == tonight
}

test "a misdated supper that he removed comes back behind, even from an older copy" {
  var diary = written_in_order([misdated, tonight])
  diary.remove_supper(misdated.id)
  _ = diary.bring_in(written_in_order([misdated]), february(5))
  expect diary.suppers.size == 2 and last_on_soup(diary) == tonight
}

test "a copy doesn't put back behind a misdated note that he has corrected" {
  both = written_in_order([misdated, tonight])
  corrected = Supper { ..misdated, note: "Corrected" }
  var diary = each(copy both, written_in_order([misdated]))
  diary.write(corrected, february(5))
  _ = diary.bring_in(both, february(5))
  expect last_on_soup(diary) == corrected
}

test "each device keeps its own note as the last, however often they swap copies" {
  theirs = Supper { ..tonight, id: "theirs", note: "Theirs" }
  var here = written_in_order([tonight]), there = written_in_order([theirs])
  for _ in 0..2 {
    _ = here.bring_in(there, february(1))
    _ = there.bring_in(here, february(1))
  }

  expect last_on_soup(here) == tonight and last_on_soup(there) == theirs
}

test "a copy's note stays behind his only while they share a day, and he hasn't reworded it" {
  his = made(4, soup, note: "His")
  theirs = Supper { ..his, id: "theirs", note: "Theirs" }
  var diary = written_in_order([his])
  _ = diary.bring_in(written_in_order([theirs]), february(4))
  expect last_on_soup(diary) == his
  corrected = each(Supper { ..his, day: february(3) }, Supper { ..theirs, note: "Reworded" })
  diary.write(corrected, february(4))
  expect last_on_soup(diary)?.id == "theirs"
}

test "a hand-edited copy can't hide every note by putting each behind the other" {
  cause = each(behind.Cause.misdated, behind.Cause.copied)
  other = Supper { ..tonight, id: "other", day: february(each(1, 2)) }
  ids: List<Text> = [tonight.id, other.id]
  circle = ids.flat_map(id => ids.map(ahead_id => Behind { id, ahead_id, cause }))
  var diary = Diary()
  _ = diary.bring_in(Diary { suppers: [tonight, other], cards: [], behind: circle }, february(2))
  expect last_on_soup(diary) is not none
}

test "an old diary has nothing turned down" {
  expect json.decode<Diary>(`{"suppers": [], "cards": []}`).turned_down.is_empty()
}

test "turning a dish down ends his choice of it, and of no other" {
  var diary = Diary()
  diary.choose("stew", february(5))
  diary.turn_down("soup")
  expect diary.chosen_id(february(5)) == "stew"
  diary.turn_down("stew")
  diary.offer_again("stew")
  expect diary.chosen_id(february(5)) is none and diary.turned_down == ["soup"]
}

test "a tab that's behind can't turn a dish down twice, or turn down the one that he misses" {
  var diary = Diary()
  diary.miss("stew")
  for id in ["soup", "stew", "soup"] { diary.turn_down(id) }
  expect diary.turned_down == ["soup"]
}

test "a copy that turns down his choice ends it, and can't have him miss one that he turned down" {
  var diary = Diary { suppers: [], cards: [], turned_down: ["stew", "hash"] }
  diary.choose("soup", february(5))
  other = Diary { suppers: [], cards: [], missed_id: "stew", turned_down: ["soup", "hash", "soup"] }
  _ = diary.bring_in(other, february(5))
  expect diary == Diary { suppers: [], cards: [], turned_down: ["stew", "hash", "soup"] }
}

test "a card that he removes is still turned down if an older copy brings it back" {
  var diary = Diary()
  diary.save_card(Recipe { dish: soup })
  older = copy diary
  diary.turn_down("soup")
  diary.remove_card("soup")
  _ = diary.bring_in(older, february(5))
  expect diary.cards.size == 1 and diary.turned_down == ["soup"]
}

test "reading a sound copy an entry at a time loses nothing that would come in" (other: Diary) {
  var from_file = Diary(), expected = Diary()
  _ = from_file.bring_in(Diary.from_copy(json.decode<CopyFile>(json.encode(other))), february(9))
  _ = expected.bring_in(other, february(9))
  expect from_file == expected
}
