// What the diary remembers about one dish. The suppers are in the order that they were written,
// which isn't always the order of their days.
import time { Date }
import ./skill { Skill }
import ./supper { Supper }

// `found` is the supper that has his last note on a dish: the one from the latest day, and of
// those the last to be written. It's none only if he has never left a note on that dish.
pub spec fn is_last_noted(found: Supper?, suppers: [Supper], dish_id: Str) -> Bool {
  last = found
    else return every supper in suppers { supper.dish_id != dish_id or supper.note == "" }

  last.dish_id == dish_id and last.note != "" and any at in 0..suppers.size {
    suppers[at] == last and every other in 0..suppers.size {
      if suppers[other].dish_id == dish_id and suppers[other].note != "" {
        suppers[other].day < last.day or (suppers[other].day == last.day and other <= at)
      }
    }
  }
}

// A later supper with no note doesn't hide an earlier note.
pub fn last_noted(suppers: [Supper], dish_id: Str) -> Supper? {
  claim is_last_noted(result, suppers, dish_id)

  var latest: Size? = none
  for at, supper in suppers {
    if supper.dish_id != dish_id or supper.note.is_empty() { continue }
    if latest is some(best) and supper.day < suppers[best].day { continue }
    latest = at
  }

  suppers[try latest]
}

// Of two suppers on one day, the later is the one that was written later.
pub fn latest(suppers: [Supper]) -> Supper? {
  day = try suppers.map(supper => supper.day).max()
  suppers.last_where(supper => supper.day == day)
}

pub fn last_time(suppers: [Supper], dish_id: Str) -> Supper? {
  latest(suppers.filter(supper => supper.dish_id == dish_id))
}

pub fn first_went_well(suppers: [Supper], dish_id: Str) -> Date? {
  suppers
    .filter(supper => supper.dish_id == dish_id and supper.outcome == :well)
    .map(supper => supper.day)
    .min()
}

pub fn newest_first(suppers: [Supper]) -> List<Supper> {
  suppers.sorted_by(supper => supper.day).reversed()
}

// A supper at which some skills went right for the first time.
pub data Milestone { supper: Supper, skills: List<Skill> }

// The suppers that first showed each of the `wanted` skills, oldest first.
pub fn milestones(suppers: [Supper], wanted: [Skill]) -> List<Milestone> {
  var awaited = wanted.list()
  var found = List<Milestone>()
  for supper in suppers.sorted_by(it => it.day) {
    skills = awaited.filter(skill => supper.is_success_at(skill))
    if skills.is_empty() { continue }
    awaited.retain(skill => not skills.has(skill))
    found.push(Milestone { supper, skills })
  }

  found
}
