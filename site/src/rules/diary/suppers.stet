// Writing down, correcting and removing a supper.
part of diary

pub data DayHasNotCome {}

// Adds a supper, or corrects the one that has its id. A day that hasn't come is refused, since it
// would let one evening count as several.
pub fn Diary.write(edit self, supper: Supper, today: Date) {
  spec is_new = every other in old @suppers { other.id != supper.id }
  claim fails == (supper.day > today)
  claim if fails { identical(self, old self) } else { @suppers.has(supper) }
  claim every other in old @suppers { other.id == supper.id or @suppers.has(other) }

  // A new supper goes last, and a correction stays in its place. Nothing else is added or moved,
  // since the order decides which of a day's notes is the last.
  claim if succeeds and is_new { @suppers == old @suppers + [supper] }
  claim if succeeds and not is_new {
    any at in 0..(old @suppers).size {
      (old @suppers)[at].id == supper.id and is_replaced_at(old @suppers, @suppers, at, supper)
    }
  }

  claim identical(self, Diary {
    ..old self,
    suppers: @suppers,
    choice: @choice,
    behind: @behind,
    plan: @plan,
  })

  // A new supper takes its dish off the plan, unless it's from before the dish was planned.
  claim if succeeds and is_new {
    @plan == (old @plan).filter(it => it.dish_id != supper.dish_id or supper.day < it.day)
  } else {
    @plan == old @plan
  }

  // The dish that he has just made is no longer his waiting choice. Any other choice is kept.
  spec is_just_made = is_new and supper.day == today
  claim if is_just_made { @chosen_id(today) != supper.dish_id }
  claim @choice == old @choice
    or (is_just_made and (old @choice)?.dish_id == supper.dish_id and @choice is none)

  // On no day to come does a note that's misdated now take the place of the one that he has
  // written.
  claim if succeeds and is_new and supper.note != "" {
    every any_day: Date {
      history.last_noted(@suppers, @behind, supper.dish_id, any_day) is some(last)
        and last.day <= today
        and (supper.day < today or last == supper)
    }
  }

  // A note stays behind another until he corrects its own day or words.
  claim every it in old @behind {
    @behind.has(it)
      or (it.id == supper.id
        and (is_new or any was in old @suppers {
          was.id == supper.id and (was.day != supper.day or was.note != supper.note)
        }))
  }

  // However a new supper went, it takes no skill away.
  claim every skill: Skill {
    if is_new and progress.has_three_good_days(old @suppers, skill) {
      progress.has_three_good_days(@suppers, skill)
    }
  }

  if supper.day > today { fail DayHasNotCome {} }
  match @suppers.find_where(other => other.id == supper.id) {
    some(at) => {
      was = replace(edit @suppers[at], supper)
      if was.day != supper.day or was.note != supper.note {
        @behind.retain(it => it.id != supper.id)
      }

      if was.dish_id != supper.dish_id or was.note != supper.note {
        @behind.append(overtaken_by(supper, @suppers[..at], today))
      }
    }
    none => {
      @behind.append(overtaken_by(supper, @suppers, today))
      @behind.retain(it => it.id != supper.id)
      @suppers.push(supper)
      @plan.retain(it => it.dish_id != supper.dish_id or supper.day < it.day)
      if supper.day == today and @choice?.dish_id == supper.dish_id { @choice = none }
    }
  }
}

pub fn Diary.remove_supper(edit self, id: Str) {
  claim @suppers == (old @suppers).filter(supper => supper.id != id)
  claim identical(self, Diary { ..old self, suppers: @suppers })

  @suppers.retain(supper => supper.id != id)
}
