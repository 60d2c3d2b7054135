// Chooses the dishes to suggest for his next supper.
import time { Date }
import ./behind { Behind }
import ./dish { Dish }
import ./history
import ./progress
import ./reason { Aim, Outlook, Reason }
import ./skill { Skill }
import ./supper { Supper }

// A dish goes to the back of the line for this many days after he has made it.
const days_of_rest = 2

// Only this module can make a Suggestion, so whatever the page shows as one came from `suggest`.
pub type Suggestion {
  pub readonly dish: Dish,
  pub readonly reason: Reason,
  pub readonly new_skill: Skill?,
  pub readonly last_noted: Supper?,
  pub readonly is_planned: Bool,
  is_turned_down: Bool,
  last_made: Date?,
}

// It would be passed over, and is suggested only if there's nothing else.
pub fn Suggestion.is_last_resort(self) -> Bool { @is_turned_down and not @is_planned }

// The plan never falls back on a last resort.
pub fn Suggestion.can_be_planned(self) -> Bool { not @is_planned and not @is_last_resort() }

// Nothing is known of how hard a dish with no skills is, so he's never taken to be ready for one.
pub spec fn is_ready_for(dish: Dish, suppers: [Supper]) -> Bool {
  dish.skills.size >= 1 and every a in dish.skills {
    every b in dish.skills {
      a == b or progress.has_shown(suppers, a) or progress.has_shown(suppers, b)
    }
  }
}

// He may have bought the food for a planned dish, so it's offered even if he has turned it down.
spec fn is_passed_over(dish_id: Str, planned: [Text], turned_down: [Text]) -> Bool {
  turned_down.has(dish_id) and not planned.has(dish_id)
}

// Returns every dish that's within reach and isn't passed over, best first. If he has `chosen` one
// of them, it leads, and then come those that he has `planned`. If they're all passed over, it
// returns just the best, since he's never left with nothing.
pub fn suggest(
  dishes: [Dish],
  suppers: [Supper],
  today: Date,
  aim: Aim? = none,
  chosen: Text? = none,
  behind: [Behind] = [],
  planned: [Text] = [],
  turned_down: [Text] = [],
) -> List<Suggestion> {
  // A suggested dish needs at most one skill that he hasn't shown, and he's told which.
  claim every suggestion in result {
    every skill: Skill {
      (suggestion.new_skill == skill)
        == (suggestion.dish.skills.has(skill) and not progress.has_shown(suppers, skill))
    }
  }

  // His last note comes with it.
  claim every suggestion in result {
    history.is_last_noted(suggestion.last_noted, suppers, behind, suggestion.dish.id, today)
  }

  // Only dishes that are within reach are offered. Each that isn't passed over is, once.
  claim every suggestion in result {
    dishes.has(suggestion.dish) and is_ready_for(suggestion.dish, suppers)
  }

  spec not_passed_over = dishes.filter(
    dish => is_ready_for(dish, suppers) and not is_passed_over(dish.id, planned, turned_down)
  )
  claim every dish in not_passed_over {
    any suggestion in result { suggestion.dish == dish }
  }

  claim if not_passed_over.is_empty() {
    result.size <= 1
  } else {
    result.size == not_passed_over.size
  }

  // A dish that he has turned down gives way to any other, and is marked as the last resort.
  claim every suggestion in result {
    if is_passed_over(suggestion.dish.id, planned, turned_down) { not_passed_over.is_empty() }
  }

  claim every suggestion in result {
    suggestion.is_last_resort() == is_passed_over(suggestion.dish.id, planned, turned_down)
  }

  // The one that he chose comes first.
  claim if any dish in not_passed_over { dish.id == chosen } {
    result.first() is some(best) and best.dish.id == chosen
  }

  // Planned dishes are marked, and only his choice or one that's planned earlier comes before one.
  claim every suggestion in result { suggestion.is_planned == planned.has(suggestion.dish.id) }
  claim every later in 0..result.size {
    every earlier in 0..later {
      if planned.find(result[later].dish.id) is some(place) and result[earlier].dish.id != chosen {
        planned.find(result[earlier].dish.id) is some(ahead) and ahead <= place
      }
    }
  }

  // However badly things have gone, and whatever he has turned down, he's offered something, as
  // long as there's a one-skill dish.
  claim if any dish in dishes { dish.skills.size == 1 } { not result.is_empty() }

  shown = progress.shown_skills(suppers)
  outlook = Outlook(suppers, today, aim)
  var within_reach = List<Suggestion>()
  for dish in dishes {
    if not dish.can_be_offered(shown) { continue }
    last_time = history.last_time(suppers, dish.id, today)
    within_reach.push(Suggestion {
      dish,
      reason: outlook.reason_for(dish, last_time),
      new_skill: dish.new_skills(shown).first(),
      last_noted: history.last_noted(suppers, behind, dish.id, today),
      is_planned: planned.has(dish.id),
      is_turned_down: turned_down.has(dish.id),
      last_made: last_time?.day,
    })
  }

  prove every it in within_reach {
    it.is_last_resort() == is_passed_over(it.dish.id, planned, turned_down)
  }

  prove within_reach.count(it => not it.is_last_resort()) == not_passed_over.size
  prove every dish in not_passed_over {
    any it in within_reach { it.dish == dish and not it.is_last_resort() }
  }

  day = history.next_supper_day(suppers, today)
  lined_up = line_up(within_reach, outlook, day)
  prove every it in lined_up { it.is_planned == planned.has(it.dish.id) }
  prove every it in lined_up {
    it.is_last_resort() == is_passed_over(it.dish.id, planned, turned_down)
  }

  lined_up.sorted_by(it => place_in_line(it.dish.id, chosen, planned))
}

// A dish that's turned down takes no turn from the others, even while it's planned.
fn line_up(within_reach: [Suggestion], outlook: Outlook, day: Date) -> List<Suggestion> {
  spec count = within_reach.count(it => not it.is_last_resort())
  claim result.size == if count > 0 { count } else { min(within_reach.size, 1) }
  claim every it in result {
    within_reach.has(it) and (not it.is_last_resort() or count == 0)
  }

  claim every it in within_reach { it.is_last_resort() or result.has(it) }

  not_turned_down = within_reach.filter(it => not it.is_turned_down)
  still_planned = within_reach.filter(it => it.is_turned_down and it.is_planned)
  if not_turned_down.is_empty() and still_planned.is_empty() {
    return best_first(within_reach, outlook, day).first_items(1)
  }

  best_first(not_turned_down, outlook, day) + still_planned
}

fn place_in_line(dish_id: Str, chosen: Text?, planned: [Text]) -> Int {
  if dish_id == chosen { -1 } else { planned.find(dish_id) else planned.size }
}

// The reasons take turns, so that the first few suggestions are a real choice. Within one reason,
// the dish that he has gone longest without comes first, and then the simplest.
fn best_first(suggestions: [Suggestion], outlook: Outlook, day: Date) -> List<Suggestion> {
  claim is_permutation(result, suggestions)

  ranked = suggestions.sorted_by(
    it => (outlook.priority(it.reason), -it.days_without(day), it.dish.skills.size)
  )
  ranked.sorted_by(it => {
    rivals = ranked.filter(other => outlook.priority(other.reason) == outlook.priority(it.reason))
    turn = rivals.find(it) else panic("a suggestion is among its own rivals")
    (it.days_without(day) <= days_of_rest, turn)
  })
}

fn Suggestion.days_without(self, day: Date) -> Int {
  made = @last_made else return Int.max_value()
  day.day_number() - made.day_number()
}
