// What each form checks before it saves. A check gives either what to save or what to tell him, so
// every refusal has its message here.
import time { Date }
import unicode
import ./card { can_be_card, has_its_own_page }
import ./correction
import ./diary { Diary }
import ./dish { Dish }
import ./recipe { Recipe }
import ./skill { Skill }
import ./supper { Outcome, Supper }

pub type Checked<T> = ready(T) | problem(Text)

// Whether his card can be saved beside `dishes`.
pub fn check_card(draft: Recipe, dishes: [Dish]) -> Checked<Recipe> {
  // The diary takes whatever the form lets through. He doesn't type the id, or tick a skill twice.
  claim if result is :ready(passed) { passed == draft }
  claim if result is :ready(_)
      and has_its_own_page(draft.dish)
      and Set.of(draft.dish.skills).size == draft.dish.skills.size {
    can_be_card(draft.dish)
  }

  if draft.dish.name.is_blank() { return :problem("Give the dish a name.") }
  name_key = unicode.name_key(draft.dish.name)
  if dishes.any(it => it.id != draft.dish.id and unicode.name_key(it.name) == name_key) {
    return :problem(
      "There's already a dish with that name. Add a word to tell them apart, such as whose it is."
    )
  }

  if draft.dish.skills.is_empty() { return :problem("Tick at least one skill.") }
  :ready(draft)
}

// A supper as far as he has filled it in.
pub data SupperDraft {
  id: Text,
  dish: Dish?,
  outcome: Outcome?,
  trouble: Skill?,
  note: Text,
  day: Date?,
}

// `opened` is what the form began with, if this is a correction.
pub fn check_supper(
  draft: SupperDraft,
  opened: Supper?,
  current: Diary,
  today: Date,
) -> Checked<Supper> {
  // The diary takes whatever the form lets through, since it refuses only a day that hasn't come.
  claim if result is :ready(passed) { correction.supper_for(current, opened, passed).day <= today }

  made = draft.dish else return :problem("Pick the dish that you made.")
  outcome = draft.outcome else return :problem("Say how it went.")
  day = draft.day else return :problem("Say which day it was.")
  edited = Supper {
    id: draft.id,
    day,
    dish_id: made.id,
    dish_name: made.name,
    skills: made.skills,
    outcome,
    trouble: draft.trouble,
    note: draft.note,
  }

  // If he left the day alone, the one to be saved may be another tab's.
  if correction.supper_for(current, opened, edited).day > today {
    return :problem("That day hasn't come yet.")
  }

  :ready(edited)
}
