// A note is dated by its supper, so the diary has to remember where that would give the wrong
// order.
import json { Json }
import time { Date }
import ./supper { Supper }

pub type Cause =
  // It was dated after today when he wrote the other.
  | misdated
  // It came from a copy, and the other was already here on the same day. This only settles a tie.
  | copied

pub Cause is Json

// The note of the supper `id` stays behind that of `ahead_id`, while both are notes on one dish.
// It's kept if either supper is removed, since a copy can bring that back.
pub data Behind is Json { id: Text, ahead_id: Text, cause: Cause }

pub fn are_rivals(a: Supper, b: Supper) -> Bool {
  a.dish_id == b.dish_id and not a.note.is_empty() and not b.note.is_empty()
}

// The misdated notes among `earlier` that go behind the one that he has just `written`.
pub fn overtaken_by(written: Supper, earlier: [Supper], today: Date) -> List<Behind> {
  earlier
    .filter(it => it.day > today and are_rivals(it, written))
    .map(it => Behind { id: it.id, ahead_id: written.id, cause: :misdated })
}

// What a copy knows of the order of the notes that it has `added`. It doesn't reorder `his` among
// themselves, or hold back one whose day or note he has corrected.
pub fn order_from_copy(
  copied_order: [Behind],
  copied_suppers: [Supper],
  his: [Supper],
  added: [Supper],
) -> List<Behind> {
  added_ids = Set.of(added.map(it => it.id))
  as_copied = Set.of(copied_suppers.map(it => (it.id, it.day, it.note)))
  unchanged_ids = Set.of(his.filter(it => as_copied.has((it.id, it.day, it.note))).map(it => it.id))
  copied_order.filter(
    it => added_ids.has(it.id) or (unchanged_ids.has(it.id) and added_ids.has(it.ahead_id))
  )
}

// The notes that are `added` from a copy go behind `his` from the same day.
pub fn ties_between(added: [Supper], his: [Supper]) -> List<Behind> {
  claim every supper in added {
    every it in his {
      if it.day == supper.day and are_rivals(it, supper) {
        result.has(Behind { id: supper.id, ahead_id: it.id, cause: :copied })
      }
    }
  }

  added.flat_map(
    supper => his
      .filter(it => it.day == supper.day and are_rivals(it, supper))
      .map(it => Behind { id: supper.id, ahead_id: it.id, cause: :copied })
  )
}
