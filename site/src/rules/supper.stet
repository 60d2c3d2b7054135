// One entry in the diary, and what it says about each skill.
import json { Json }
import time { Date }
import ./skill { Skill }

pub table Outcome | label: Str {
  well            | "Went well"
  so_so           | "So-so"
  badly           | "Went wrong"
}

pub Outcome is Json

pub data Supper is Json {
  key id: Text,
  day: Date,
  dish_id: Text,
  // The name and the skills are copied from the dish, so that changing or removing a recipe card
  // later can't undo what he did that evening.
  dish_name: Text,
  skills: List<Skill>,
  outcome: Outcome,
  // The one part that let the dish down, if he could tell.
  trouble: Skill? = none,
  note: Text = "",
}

// A so-so supper with lumpy gravy still shows that he can brown a sausage. If he can't say what
// was wrong with it, it shows nothing.
pub fn Supper.is_success_at(self, skill: Skill) -> Bool {
  claim if @outcome == :well { result == @skills.has(skill) }
  claim if @outcome == :badly or not @skills.has(skill) { not result }
  claim if @outcome == :so_so and @skills.has(skill) {
    result == (@trouble is not none and @trouble != skill)
  }

  if not @skills.has(skill) { return false }
  match @outcome {
    :well => true
    :so_so => @trouble is some(trouble) and trouble != skill
    :badly => false
  }
}

// If a dish went wrong and he can't say why, each of its skills is in doubt.
pub fn Supper.is_setback_at(self, skill: Skill) -> Bool {
  claim not (result and @is_success_at(skill))

  if not @skills.has(skill) { return false }
  match @outcome {
    :well => false
    :so_so => @trouble == skill
    :badly => @trouble is none or @trouble == skill
  }
}

pub spec fn has_each_supper_once(suppers: [Supper]) -> Bool {
  every later in 0..suppers.size {
    every earlier in 0..later { suppers[earlier].id != suppers[later].id }
  }
}
