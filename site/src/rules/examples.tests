// Short ways to write the values that the rules' tests need.
import time { Date }
import ./dish { Dish }
import ./skill { Skill }
import ./supper { Outcome, Supper }

pub fn february(day: Int) -> Date { Date.of(2027, 2, day) else panic("February has no such day") }
pub fn march(day: Int) -> Date { Date.of(2027, 3, day) else panic("March has no such day") }

pub fn tried(day: Int, skills: List<Skill>, outcome: Outcome, trouble: Skill? = none) -> Supper {
  Supper {
    id: "{day}",
    day: february(day),
    dish_id: "dish",
    dish_name: "Dish",
    skills,
    outcome,
    trouble,
  }
}

pub fn dish_of(id: Str, skills: List<Skill>) -> Dish { Dish { id, name: id, skills } }

pub fn made(day: Int, what: Dish, outcome: Outcome = :well, note: Str = "") -> Supper {
  Supper {
    ..tried(day, what.skills, outcome),
    id: "{what.id}-{day}",
    dish_id: what.id,
    dish_name: what.name,
    note,
  }
}
