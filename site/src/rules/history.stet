// What the diary remembers about one dish. The suppers are in the order that they were written,
// which isn't always the order of their days.
import time { Date }
import ./behind { Behind, are_rivals }
import ./skill { Skill }
import ./supper { Supper }

spec fn is_note_on(supper: Supper, dish_id: Str) -> Bool {
  supper.dish_id == dish_id and supper.note != ""
}

spec fn is_no_later(suppers: [Supper], a: Int, b: Int) -> Bool {
  require 0 <= a < suppers.size and 0 <= b < suppers.size

  suppers[a].day < suppers[b].day or (suppers[a].day == suppers[b].day and a <= b)
}

// A supper can be dated after today if the clock was wrong, or if an earlier version took it from a
// copy. Its note gives way to any that he has written since: until its day comes, and for good if
// that's in `behind`.
spec fn gives_way(suppers: [Supper], behind: [Behind], at: Int, today: Date) -> Bool {
  supper = suppers.get(at) else return false
  any to in 0..suppers.size {
    is_note_on(suppers[to], supper.dish_id)
      and not is_no_later(suppers, at, to)
      and ((at < to and suppers[to].day <= today < supper.day)
        or behind.has(Behind { id: supper.id, ahead_id: suppers[to].id, cause: :misdated }))
  }
}

spec fn stands(suppers: [Supper], behind: [Behind], at: Int, dish_id: Str, today: Date) -> Bool {
  supper = suppers.get(at) else return false
  is_note_on(supper, dish_id) and not gives_way(suppers, behind, at, today)
}

// A copy's note also yields to one from the same day that was here first.
spec fn could_be_last(
  suppers: [Supper],
  behind: [Behind],
  at: Int,
  dish_id: Str,
  today: Date,
) -> Bool {
  supper = suppers.get(at) else return false
  stands(suppers, behind, at, dish_id, today) and not any his in 0..at {
    stands(suppers, behind, his, dish_id, today)
      and suppers[his].day == supper.day
      and behind.has(Behind { id: supper.id, ahead_id: suppers[his].id, cause: :copied })
  }
}

// `found` is the supper that has his last note on a dish: the one from the latest day, and of
// those the last to be written. It's none only if he has never left a note on that dish.
pub spec fn is_last_noted(
  found: Supper?,
  suppers: [Supper],
  behind: [Behind],
  dish_id: Str,
  today: Date,
) -> Bool {
  last = found else return every supper in suppers { not is_note_on(supper, dish_id) }

  any at in 0..suppers.size {
    suppers[at] == last
      and could_be_last(suppers, behind, at, dish_id, today)
      and every other in 0..suppers.size {
        if could_be_last(suppers, behind, other, dish_id, today) { is_no_later(suppers, other, at) }
      }
  }
}

// A later supper with no note doesn't hide an earlier note.
pub fn last_noted(suppers: [Supper], behind: [Behind], dish_id: Str, today: Date) -> Supper? {
  claim is_last_noted(result, suppers, behind, dish_id, today)

  // Whatever else is in the diary, nothing hides the note that he has just written on today's
  // supper. Only one from a copy can be the newest and already be behind another.
  claim if suppers.last() is some(newest) and newest.day == today and is_note_on(newest, dish_id) {
    result == newest or any it in behind { it.id == newest.id }
  }

  // A copy can leave thousands of ties, which needn't be searched for each note.
  misdated = behind.filter(it => it.cause == :misdated)
  var standing = List<Int>()
  for at, supper in suppers {
    invariant every i: Int {
      standing.has(i) == (0 <= i < at and stands(suppers, behind, i, dish_id, today))
    }

    if supper.dish_id != dish_id or supper.note.is_empty() { continue }
    if not has_given_way(suppers, misdated, at, today) { standing.push(at) }
  }

  proof some_note_stands(suppers, behind, dish_id, today)
  day = try standing.map(at => suppers[at].day).max()
  tied = standing.filter(at => suppers[at].day == day)
  var last = try tied.min()
  for i, at in tied {
    invariant could_be_last(suppers, behind, last, dish_id, today) and suppers[last].day == day
    invariant every seen in tied[..i] {
      if could_be_last(suppers, behind, seen, dish_id, today) { seen <= last }
    }

    if at > last and not is_copied_behind(suppers, behind, at, tied) { last = at }
  }

  prove every other in 0..suppers.size {
    if could_be_last(suppers, behind, other, dish_id, today) { is_no_later(suppers, other, last) }
  }

  suppers[last]
}

fn has_given_way(suppers: [Supper], behind: [Behind], at: Int, today: Date) -> Bool {
  require 0 <= at < suppers.size
  claim result == gives_way(suppers, behind, at, today)

  supper = suppers[at]
  its_own = behind.filter(it => it.id == supper.id)
  if supper.day <= today and its_own.is_empty() { return false }
  for to, other in suppers {
    if other.dish_id != supper.dish_id or other.note.is_empty() { continue }
    if (other.day, to) >= (supper.day, at) { continue }
    if at < to and other.day <= today < supper.day { return true }
    if its_own.has(Behind { id: supper.id, ahead_id: other.id, cause: :misdated }) { return true }
  }

  false
}

// A note only gives way to one that it would otherwise hide, so the very first stands.
proof fn some_note_stands(suppers: [Supper], behind: [Behind], dish_id: Str, today: Date) {
  claim if any supper in suppers { is_note_on(supper, dish_id) } {
    any at in 0..suppers.size { stands(suppers, behind, at, dish_id, today) }
  }

  notes = range_list(0, suppers.size).filter(at => is_note_on(suppers[at], dish_id))
  first_day = notes.map(at => suppers[at].day).min() else return
  first = notes.filter(at => suppers[at].day == first_day).min() else return
  prove stands(suppers, behind, first, dish_id, today)
}

fn is_copied_behind(suppers: [Supper], behind: [Behind], at: Int, tied: [Int]) -> Bool {
  tied.any(
    his => his < at
      and behind.has(Behind { id: suppers[at].id, ahead_id: suppers[his].id, cause: :copied })
  )
}

// The first `his_count` suppers are his own, and the rest have come from a copy.
pub proof fn his_own_notes_win_ties(suppers: [Supper], behind: [Behind], his_count: Size) {
  require his_count <= suppers.size
  require every supper in suppers[his_count..] {
    every it in suppers[..his_count] {
      if it.day == supper.day and are_rivals(it, supper) {
        behind.has(Behind { id: supper.id, ahead_id: it.id, cause: :copied })
      }
    }
  }

  claim keeps_his_ahead(suppers, behind, his_count)
}

// On no day is the last note a copy's, if one of his own from the same day stands.
pub spec fn keeps_his_ahead(suppers: [Supper], behind: [Behind], his_count: Int) -> Bool {
  require 0 <= his_count <= suppers.size

  every his in 0..his_count {
    every today: Date {
      own = suppers[his]
      last = last_noted(suppers, behind, own.dish_id, today)
      if stands(suppers, behind, his, own.dish_id, today) and last is some(found) {
        found.day != own.day or suppers[..his_count].has(found)
      }
    }
  }
}

// The day to suggest a dish for: today, until today's supper has been written down.
pub fn next_supper_day(suppers: [Supper], today: Date) -> Date {
  if suppers.any(supper => supper.day == today) { today.plus_days(1) else today } else { today }
}

// Of two suppers on one day, the later is the one that was written later. One that's dated after
// today is passed over, or it would be the latest until its day came.
pub fn latest(suppers: [Supper], today: Date) -> Supper? {
  day = try suppers.map(supper => supper.day).filter(it => it <= today).max()
  suppers.last_where(supper => supper.day == day)
}

pub fn last_time(suppers: [Supper], dish_id: Str, today: Date) -> Supper? {
  latest(suppers.filter(supper => supper.dish_id == dish_id), today)
}

pub fn first_went_well(suppers: [Supper], dish_id: Str) -> Date? {
  suppers
    .filter(supper => supper.dish_id == dish_id and supper.outcome == :well)
    .map(supper => supper.day)
    .min()
}

pub fn newest_first(suppers: [Supper]) -> List<Supper> {
  suppers.sorted_by(supper => supper.day).reversed()
}

// A supper at which some skills went right for the first time.
pub data Milestone { supper: Supper, skills: List<Skill> }

// The suppers that first showed each of the `wanted` skills, oldest first.
pub fn milestones(suppers: [Supper], wanted: [Skill]) -> List<Milestone> {
  var awaited = wanted.list()
  var found = List<Milestone>()
  for supper in suppers.sorted_by(it => it.day) {
    skills = awaited.filter(skill => supper.is_success_at(skill))
    if skills.is_empty() { continue }
    awaited.retain(skill => not skills.has(skill))
    found.push(Milestone { supper, skills })
  }

  found
}
