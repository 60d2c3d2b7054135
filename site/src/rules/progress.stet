// Works out from the suppers how far each skill has come. The suppers may be in any order.
import time { Date }
import ./skill { Skill }
import ./supper { Supper }

pub const days_to_depend_on = 3

pub table Stage | label: Str {
  untried       | "Not tried yet"
  tried         | "Had a go"
  shown         | "Shown once"
  taking_hold   | "Taking hold"
  dependable    | "Dependable"
}

pub spec fn has_shown(suppers: [Supper], skill: Skill) -> Bool {
  any supper in suppers { supper.is_success_at(skill) }
}

pub spec fn went_well_on(suppers: [Supper], skill: Skill, day: Date) -> Bool {
  any supper in suppers { supper.day == day and supper.is_success_at(skill) }
}

pub spec fn has_three_good_days(suppers: [Supper], skill: Skill) -> Bool {
  any a in suppers {
    any b in suppers {
      any c in suppers {
        a.is_success_at(skill)
          and b.is_success_at(skill)
          and c.is_success_at(skill)
          and a.day != b.day
          and b.day != c.day
          and a.day != c.day
      }
    }
  }
}

// The skills that have gone right at least once.
pub fn shown_skills(suppers: [Supper]) -> List<Skill> {
  claim every skill: Skill { result.has(skill) == has_shown(suppers, skill) }

  Skill.all.filter(skill => suppers.any(supper => supper.is_success_at(skill)))
}

// The days on which a skill went right.
pub fn good_days(suppers: [Supper], skill: Skill) -> Set<Date> {
  claim every day: Date { result.has(day) == went_well_on(suppers, skill, day) }

  var days = Set<Date>()
  for supper in suppers {
    if supper.is_success_at(skill) { days.add(supper.day) }
  }

  days
}

pub fn stage(suppers: [Supper], skill: Skill) -> Stage {
  claim (result == :dependable) == has_three_good_days(suppers, skill)
  claim (result is :untried | :tried) == not has_shown(suppers, skill)

  days = good_days(suppers, skill)
  if days.size >= days_to_depend_on {
    // The set's first days are the ones that the claim asks for.
    prove went_well_on(suppers, skill, days.key_at(0))
    prove went_well_on(suppers, skill, days.key_at(1))
    return :dependable
  }

  if days.size > 1 { return :taking_hold }
  if days.size == 1 { return :shown }
  if suppers.any(supper => supper.skills.has(skill)) { :tried } else { :untried }
}

// However many suppers are added, and however they went, a dependable skill stays dependable.
pub proof fn no_supper_takes_a_skill_away(before: [Supper], after: [Supper], skill: Skill) {
  require every supper in before { after.has(supper) }
  claim if stage(before, skill) == :dependable { stage(after, skill) == :dependable }
}

// However much he cooks in one day, that alone makes nothing dependable.
pub proof fn one_day_is_never_enough(suppers: [Supper], skill: Skill, day: Date) {
  require every supper in suppers { supper.day == day }
  claim stage(suppers, skill) != :dependable
}

// A skill that he has shown wants practice once its last two tries have both been setbacks. That
// steers the suggestions, and leaves its stage alone.
pub fn wants_practice(suppers: [Supper], skill: Skill, today: Date) -> Bool {
  tries = suppers
    .filter(supper => supper.day <= today)
    .filter(supper => supper.is_success_at(skill) or supper.is_setback_at(skill))
    .sorted_by(supper => supper.day)

  tries.any(supper => supper.is_success_at(skill))
    and tries.last_items(2).all(supper => supper.is_setback_at(skill))
}

// The skills that a day's successes moved up a stage, and the stage that each has reached.
pub fn grown_on(suppers: [Supper], day: Date) -> List<(Skill, Stage)> {
  other_days = suppers.filter(supper => supper.day != day)
  shown_skills(suppers)
    .filter(skill => stage(suppers, skill) != stage(other_days, skill))
    .map(skill => (skill, stage(suppers, skill)))
}
