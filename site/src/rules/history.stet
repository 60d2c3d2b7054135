// What the diary remembers about one dish. The suppers are in the order that they were written,
// which isn't always the order of their days.
import time { Date }
import ./skill { Skill }
import ./supper { Supper }

spec fn is_note_on(supper: Supper, dish_id: Str) -> Bool {
  supper.dish_id == dish_id and supper.note != ""
}

// A supper can be dated after today if the clock was wrong, or if an earlier version took it from a
// copy. Its note gives way to any that he has written since.
spec fn could_be_last(suppers: [Supper], at: Int, dish_id: Str, today: Date) -> Bool {
  supper = suppers.get(at) else return false
  gives_way = supper.day > today and any later in at + 1..suppers.size {
    is_note_on(suppers[later], dish_id) and suppers[later].day <= today
  }

  is_note_on(supper, dish_id) and not gives_way
}

spec fn is_no_later(suppers: [Supper], a: Int, b: Int) -> Bool {
  require 0 <= a < suppers.size and 0 <= b < suppers.size

  suppers[a].day < suppers[b].day or (suppers[a].day == suppers[b].day and a <= b)
}

// `found` is the supper that has his last note on a dish: the one from the latest day, and of
// those the last to be written. It's none only if he has never left a note on that dish.
pub spec fn is_last_noted(found: Supper?, suppers: [Supper], dish_id: Str, today: Date) -> Bool {
  last = found else return every supper in suppers { not is_note_on(supper, dish_id) }

  any at in 0..suppers.size {
    suppers[at] == last
      and could_be_last(suppers, at, dish_id, today)
      and every other in 0..suppers.size {
        if could_be_last(suppers, other, dish_id, today) { is_no_later(suppers, other, at) }
      }
  }
}

// A later supper with no note doesn't hide an earlier note.
pub fn last_noted(suppers: [Supper], dish_id: Str, today: Date) -> Supper? {
  claim is_last_noted(result, suppers, dish_id, today)

  // Whatever else is in the diary, nothing hides the note that he has just written on today's
  // supper.
  claim if suppers.last() is some(newest) and newest.day == today and is_note_on(newest, dish_id) {
    result == newest
  }

  last_sound = suppers.find_last_where(
    supper => supper.dish_id == dish_id and not supper.note.is_empty() and supper.day <= today
  )
  var latest: Size? = none
  for at, supper in suppers {
    invariant if latest is some(best) { best < at and could_be_last(suppers, best, dish_id, today) }
    invariant every other in 0..at {
      if could_be_last(suppers, other, dish_id, today) {
        latest is some(best) and is_no_later(suppers, other, best)
      }
    }

    if supper.dish_id != dish_id or supper.note.is_empty() { continue }
    if supper.day > today and last_sound is some(sound) and at < sound { continue }
    if latest is some(best) and supper.day < suppers[best].day { continue }
    latest = at
  }

  suppers[try latest]
}

// The day to suggest a dish for: today, until today's supper has been written down.
pub fn next_supper_day(suppers: [Supper], today: Date) -> Date {
  if suppers.any(supper => supper.day == today) { today.plus_days(1) else today } else { today }
}

// Of two suppers on one day, the later is the one that was written later. One that's dated after
// today is passed over, or it would be the latest until its day came.
pub fn latest(suppers: [Supper], today: Date) -> Supper? {
  day = try suppers.map(supper => supper.day).filter(it => it <= today).max()
  suppers.last_where(supper => supper.day == day)
}

pub fn last_time(suppers: [Supper], dish_id: Str, today: Date) -> Supper? {
  latest(suppers.filter(supper => supper.dish_id == dish_id), today)
}

pub fn first_went_well(suppers: [Supper], dish_id: Str) -> Date? {
  suppers
    .filter(supper => supper.dish_id == dish_id and supper.outcome == :well)
    .map(supper => supper.day)
    .min()
}

pub fn newest_first(suppers: [Supper]) -> List<Supper> {
  suppers.sorted_by(supper => supper.day).reversed()
}

// A supper at which some skills went right for the first time.
pub data Milestone { supper: Supper, skills: List<Skill> }

// The suppers that first showed each of the `wanted` skills, oldest first.
pub fn milestones(suppers: [Supper], wanted: [Skill]) -> List<Milestone> {
  var awaited = wanted.list()
  var found = List<Milestone>()
  for supper in suppers.sorted_by(it => it.day) {
    skills = awaited.filter(skill => supper.is_success_at(skill))
    if skills.is_empty() { continue }
    awaited.retain(skill => not skills.has(skill))
    found.push(Milestone { supper, skills })
  }

  found
}
