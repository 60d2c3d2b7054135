// What the rules need to know about a dish, whether it's from the book or from a recipe card.
import json { Json }
import ./skill { Skill }

pub data Dish is Json { key id: Text, name: Text, skills: List<Skill> }

// The dish's skills that aren't among `known`, easiest first.
pub fn Dish.new_skills(self, known: [Skill]) -> List<Skill> {
  claim every skill: Skill {
    result.has(skill) == (@skills.has(skill) and not known.has(skill))
  }

  Skill.all.filter(skill => @skills.has(skill) and not known.has(skill))
}

// Whether the dish needs at most one skill beyond `known`.
pub fn Dish.is_within_reach(self, known: [Skill]) -> Bool {
  claim result == every a in @skills {
    every b in @skills { a == b or known.has(a) or known.has(b) }
  }

  first_new = @skills.first_where(skill => not known.has(skill)) else return true
  @skills.all(skill => skill == first_new or known.has(skill))
}

// Nothing is known of how hard a dish with no skills is, so it's never suggested or planned.
pub fn Dish.can_be_offered(self, known: [Skill]) -> Bool {
  not @skills.is_empty() and @is_within_reach(known)
}

test "a dish is within reach when one skill is new, and not when two are" {
  stew = Dish { id: "stew", name: "Stew", skills: [:braising, :chopping, :browning] }
  expect stew.new_skills([:browning]) == [:chopping, :braising]
  expect not stew.is_within_reach([:browning])
  expect stew.is_within_reach([:browning, :chopping])
}
