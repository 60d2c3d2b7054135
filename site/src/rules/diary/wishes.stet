// What he has said of the dishes: the one that he misses, those that aren't for him, and the one
// that he has chosen to make next.
part of diary

// Coming to miss a dish undoes turning it down.
pub fn Diary.miss(edit self, dish_id: Text?) {
  claim @turned_down == (old @turned_down).filter(id => id != dish_id)
  claim identical(self, Diary { ..old self, missed_id: dish_id, turned_down: @turned_down })

  @missed_id = dish_id
  @turned_down.retain(id => id != dish_id)
}

// The dish that he misses can't be turned down. One that's planned stays on the plan.
pub fn Diary.turn_down(edit self, dish_id: Str) {
  spec takes_effect = (old @missed_id) != dish_id and not (old @turned_down).has(dish_id)
  claim every id: Text {
    @turned_down.has(id) == ((old @turned_down).has(id) or (id == dish_id and takes_effect))
  }

  claim if takes_effect and (old @choice)?.dish_id == dish_id {
    @choice is none
  } else {
    @choice == old @choice
  }

  claim identical(self, Diary { ..old self, turned_down: @turned_down, choice: @choice })

  if @missed_id == dish_id or @turned_down.has(dish_id) { return }
  @turned_down.push(dish_id)
  if @choice?.dish_id == dish_id { @choice = none }
}

pub fn Diary.offer_again(edit self, dish_id: Str) {
  claim @turned_down == (old @turned_down).filter(id => id != dish_id)
  claim identical(self, Diary { ..old self, turned_down: @turned_down })

  @turned_down.retain(id => id != dish_id)
}

pub fn Diary.choose(edit self, dish_id: Str, day: Date) {
  claim identical(self, Diary { ..old self, choice: Choice { dish_id, day } })

  @choice = Choice { dish_id, day }
}

// A choice stands until he cooks on its day or later, since he may have shopped for it. If he makes
// that dish sooner, `write` clears it.
pub fn Diary.chosen_id(self, today: Date) -> Text? {
  claim if @choice is some(made) and every it in @suppers { it.day < made.day or it.day > today } {
    result == made.dish_id
  } else {
    result is none
  }

  choice = try @choice
  if @suppers.any(supper => choice.day <= supper.day <= today) { none } else { choice.dish_id }
}
