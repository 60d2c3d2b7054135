// Why each dish might be worth making next, and which reasons come first.
import time { Date }
import ./dish { Dish }
import ./history
import ./progress
import ./skill { Skill }
import ./supper { Supper }

// With this many skills shown but not yet dependable, new skills come only every other supper.
const skills_in_the_air = 3

pub type Reason =
  | comfort
  | practice(Skill)
  | missed
  | on_the_path
  | new_skill
  | firm_up(Skill)
  | new_dish
  | again

// The dish that he misses, and the one that comes next on the way, which in the end is the goal
// itself.
pub data Aim { goal_id: Text, next_id: Text }

// What the diary says about how things stand, which is worked out once for all the dishes.
pub type Outlook {
  shown: List<Skill>,
  unsettled: List<Skill>,
  shaky: List<Skill>,
  had_a_bad_night: Bool,
  needs_a_breather: Bool,
  aim: Aim?,
}

pub fn Outlook.new(suppers: [Supper], today: Date, aim: Aim?) -> Outlook {
  shown = progress.shown_skills(suppers)
  unsettled = shown.filter(skill => progress.stage(suppers, skill) != :dependable)
  latest = history.latest(suppers, today)
  shown_earlier = progress.shown_skills(suppers.filter(supper => supper.day != latest?.day))

  Outlook {
    shown,
    unsettled,
    shaky: shown.filter(skill => progress.wants_practice(suppers, skill, today)),
    had_a_bad_night: latest?.outcome == :badly,
    needs_a_breather: shown.size > shown_earlier.size and unsettled.size >= skills_in_the_air,
    aim,
  }
}

// `last_time` is the latest supper at which he made the dish.
pub fn Outlook.reason_for(self, dish: Dish, last_time: Supper?) -> Reason {
  if @aim is some(aim) and aim.next_id == dish.id {
    return if aim.goal_id == dish.id { :missed } else { :on_the_path }
  }

  if not dish.new_skills(@shown).is_empty() { return :new_skill }
  if @had_a_bad_night and last_time?.outcome == :well { return :comfort }
  if @shaky.first_where(skill => dish.skills.has(skill)) is some(shaky) { return :practice(shaky) }
  if @unsettled.last_where(skill => dish.skills.has(skill)) is some(unsettled) {
    return :firm_up(unsettled)
  }

  if last_time is none { :new_dish } else { :again }
}

// Lower numbers are suggested first.
pub fn Outlook.priority(self, reason: Reason) -> Int {
  match reason {
    :comfort => 0
    :practice(_) => 1
    :firm_up(_) if @needs_a_breather => 2
    :missed | :on_the_path => 3
    :new_skill => 4
    :firm_up(_) => 5
    :new_dish => 6
    :again => 7
  }
}

// This is README.md's order, for every pair of reasons.
pub proof fn reasons_come_in_order(outlook: Outlook, shaky: Skill, unsettled: Skill) {
  spec comfort = outlook.priority(:comfort)
  spec practice = outlook.priority(:practice(shaky))
  spec path = outlook.priority(:on_the_path)
  spec new_skill = outlook.priority(:new_skill)
  spec firm_up = outlook.priority(:firm_up(unsettled))
  spec new_dish = outlook.priority(:new_dish)

  claim comfort < practice < path < new_skill < new_dish < outlook.priority(:again)
  claim outlook.priority(:missed) == path
  claim if outlook.needs_a_breather {
    practice < firm_up < path
  } else {
    new_skill < firm_up < new_dish
  }
}
