// What a copy adds to the diary.
part of diary

// How many of a copy's entries `bring_in` refused. An early supper is dated after today.
pub data LeftOut { unfit_cards: Int = 0, unfit_suppers: Int = 0, early_suppers: Int = 0 }

// All that can be read of a copy, to give to `bring_in`.
pub fn Diary.from_copy(file: CopyFile) -> Diary {
  // It has each supper and card that can be read, whatever else is damaged, and no others.
  claim every supper: Supper {
    result.suppers.has(supper)
      == any entry in file.suppers { json.try_decode<Supper>(entry.text()) == supper }
  }

  claim every card: Recipe {
    result.cards.has(card)
      == any entry in file.cards { json.try_decode<Recipe>(entry.text()) == card }
  }

  Diary {
    suppers: readable<Supper>(file.suppers),
    cards: readable<Recipe>(file.cards),
    missed_id: if file.missed_id is some(id) { json.try_decode<Text>(id.text()) } else { none },
    behind: readable<Behind>(entries_of(file.behind)),
    turned_down: readable<Text>(entries_of(file.turned_down)),
  }
}

spec fn is_sound(supper: Supper, today: Date) -> Bool {
  supper.day <= today and fits_in_address(supper.id)
}

spec fn is_wanted(supper: Supper, written: [Supper], today: Date) -> Bool {
  is_sound(supper, today) and every it in written { it.id != supper.id }
}

// Adds the suppers and cards that only `other` has. Where both have one, this diary's is kept.
// It leaves out unfit cards, and suppers that are dated after today or couldn't be opened. What
// `other` has turned down is turned down here too.
pub fn Diary.bring_in(edit self, other: Diary, today: Date) -> LeftOut {
  claim @suppers.starts_with(old @suppers) and @cards.starts_with(old @cards)

  // Nothing that's sound is missing afterward.
  claim every supper in other.suppers {
    not is_sound(supper, today) or any kept in @suppers { kept.id == supper.id }
  }

  claim every card in other.cards {
    not can_be_card(card.dish) or any kept in @cards { kept.dish.id == card.dish.id }
  }

  // Nothing is made up, and no supper comes in from a day that hasn't come.
  claim every supper in @suppers {
    (old @suppers).has(supper) or (other.suppers.has(supper) and is_sound(supper, today))
  }

  claim every card in @cards { (old @cards).has(card) or other.cards.has(card) }

  // The suppers keep the copy's order, which decides the last note of a day.
  claim if has_each_supper_once(other.suppers) {
    @suppers == old @suppers + other.suppers.filter(it => is_wanted(it, old @suppers, today))
  }

  // A note that comes in never displaces one of his from the same day.
  claim history.keeps_his_ahead(@suppers, @behind, (old @suppers).size)

  // He takes the copy's dish to miss only if he has none, and hasn't turned that one down.
  claim if old @missed_id is none and not is_among(other.missed_id, old @turned_down) {
    @missed_id == other.missed_id
  } else {
    @missed_id == old @missed_id
  }

  claim @plan == old @plan

  // What either has turned down is turned down, apart from the dish that he misses.
  claim every id: Text {
    @missed_id == id
      or @turned_down.has(id) == ((old @turned_down).has(id) or other.turned_down.has(id))
  }

  // His choice ends if the copy turns that dish down, and otherwise stands.
  claim if old @choice is some(made)
      and @turned_down.has(made.dish_id)
      and not (old @turned_down).has(made.dish_id) {
    @choice is none
  } else {
    @choice == old @choice
  }

  var left_out = LeftOut {}
  his_count = @suppers.size
  @add_missing_suppers(other.suppers, today, edit left_out)
  @order_added_notes(other, his_count)
  @add_missing_cards(other.cards, edit left_out)
  @adopt_missed(other.missed_id)
  for id in other.turned_down { @turn_down(id) }
  left_out
}

fn Diary.add_missing_suppers(edit self, copied: [Supper], today: Date, edit left_out: LeftOut) {
  var ids = Set.of(@suppers.map(supper => supper.id))
  for at, supper in copied {
    invariant every id: Text {
      ids.has(id) == any kept in @suppers { kept.id == id }
    }

    invariant every seen in copied[..at] { not is_sound(seen, today) or ids.has(seen.id) }
    invariant if has_each_supper_once(copied) {
      @suppers == old @suppers + copied[..at].filter(it => is_wanted(it, old @suppers, today))
    }

    if not fits_in_address(supper.id) {
      left_out.unfit_suppers += 1
    } else if supper.day > today {
      left_out.early_suppers += 1
    } else if ids.add(supper.id) {
      @suppers.push(supper)
    }
  }
}

// The first `his_count` suppers are his own, and the rest have just come from `other`.
fn Diary.order_added_notes(edit self, other: Diary, his_count: Size) {
  require his_count <= @suppers.size

  (his, added) = (@suppers[..his_count], @suppers[his_count..])
  @behind.append(order_from_copy(other.behind, other.suppers, his, added))
  @behind.append(ties_between(added, his))
  proof history.his_own_notes_win_ties(@suppers, @behind, his_count)
}

fn Diary.add_missing_cards(edit self, copied: [Recipe], edit left_out: LeftOut) {
  for at, card in copied {
    invariant every seen in copied[..at] {
      not can_be_card(seen.dish) or any kept in @cards { kept.dish.id == seen.dish.id }
    }

    if not can_be_card(card.dish) {
      left_out.unfit_cards += 1
    } else if not @cards.any(it => it.dish.id == card.dish.id) {
      @cards.push(card)
    }
  }
}

fn Diary.adopt_missed(edit self, copied_id: Text?) {
  if @missed_id is none and copied_id is some(id) and not @turned_down.has(id) { @missed_id = id }
}
