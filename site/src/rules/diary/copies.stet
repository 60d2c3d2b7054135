// What a copy adds to the diary.
part of diary

// All that can be read of a copy, to give to `bring_in`.
pub fn Diary.from_copy(file: CopyFile) -> Diary {
  // It has each supper and card that can be read, whatever else is damaged, and no others.
  claim every supper: Supper {
    result.suppers.has(supper)
      == any entry in file.suppers { json.try_decode<Supper>(entry.text()) == supper }
  }

  claim every card: Recipe {
    result.cards.has(card)
      == any entry in file.cards { json.try_decode<Recipe>(entry.text()) == card }
  }

  Diary {
    suppers: readable<Supper>(file.suppers),
    cards: readable<Recipe>(file.cards),
    missed_id: if file.missed_id is some(id) { json.try_decode<Text>(id.text()) } else { none },
    behind: readable<Behind>(entries_of(file.behind)),
    turned_down: readable<Text>(entries_of(file.turned_down)),
  }
}

spec fn is_sound(supper: Supper, today: Date) -> Bool {
  supper.day <= today and fits_in_address(supper.id)
}

spec fn is_wanted(supper: Supper, written: [Supper], today: Date) -> Bool {
  is_sound(supper, today) and every it in written { it.id != supper.id }
}

// Adds the suppers and cards that only `other` has. Where both have one, this diary's is kept.
// It leaves out unfit cards, and suppers that are dated after today or couldn't be opened. What
// `other` has turned down is turned down here too.
pub fn Diary.bring_in(edit self, other: Diary, today: Date) {
  claim @suppers.starts_with(old @suppers) and @cards.starts_with(old @cards)

  // Nothing that's sound is missing afterward.
  claim every supper in other.suppers {
    not is_sound(supper, today) or any kept in @suppers { kept.id == supper.id }
  }

  claim every card in other.cards {
    not can_be_card(card.dish) or any kept in @cards { kept.dish.id == card.dish.id }
  }

  // Nothing is made up, and no supper comes in from a day that hasn't come.
  claim every supper in @suppers {
    (old @suppers).has(supper) or (other.suppers.has(supper) and is_sound(supper, today))
  }

  claim every card in @cards { (old @cards).has(card) or other.cards.has(card) }

  // The suppers keep the copy's order, which decides the last note of a day.
  claim if has_each_supper_once(other.suppers) {
    @suppers == old @suppers + other.suppers.filter(it => is_wanted(it, old @suppers, today))
  }

  // A note that comes in never displaces one of his from the same day.
  claim history.keeps_his_ahead(@suppers, @behind, (old @suppers).size)

  // He takes the copy's dish to miss only if he has none, and hasn't turned that one down.
  claim if old @missed_id is none and not is_among(other.missed_id, old @turned_down) {
    @missed_id == other.missed_id
  } else {
    @missed_id == old @missed_id
  }

  claim @plan == old @plan

  // What either has turned down is turned down, apart from the dish that he misses.
  claim every id: Text {
    @missed_id == id
      or @turned_down.has(id) == ((old @turned_down).has(id) or other.turned_down.has(id))
  }

  // His choice ends if the copy turns that dish down, and otherwise stands.
  claim if old @choice is some(made)
      and @turned_down.has(made.dish_id)
      and not (old @turned_down).has(made.dish_id) {
    @choice is none
  } else {
    @choice == old @choice
  }

  his_count = @suppers.size
  var ids = Set.of(@suppers.map(supper => supper.id))
  for at, supper in other.suppers {
    invariant every id: Text {
      ids.has(id) == any kept in @suppers { kept.id == id }
    }

    invariant every seen in other.suppers[..at] { not is_sound(seen, today) or ids.has(seen.id) }
    invariant if has_each_supper_once(other.suppers) {
      @suppers
        == old @suppers + other.suppers[..at].filter(it => is_wanted(it, old @suppers, today))
    }

    if supper.day > today or not fits_in_address(supper.id) { continue }
    if ids.add(supper.id) { @suppers.push(supper) }
  }

  (his, added) = (@suppers[..his_count], @suppers[his_count..])
  @behind.append(other.order_to_keep(his, added))
  @behind.append(ties_between(added, his))
  proof history.his_own_notes_win_ties(@suppers, @behind, his_count)

  for card in other.cards {
    if not can_be_card(card.dish) { continue }
    if not @cards.any(it => it.dish.id == card.dish.id) { @cards.push(card) }
  }

  if @missed_id is none and other.missed_id is some(id) and not @turned_down.has(id) {
    @missed_id = id
  }

  for id in other.turned_down { @turn_down(id) }
}

// What a copy knows of the order of the notes that it has `added`. It doesn't reorder `his` among
// themselves, or hold back one whose day or note he has corrected.
fn Diary.order_to_keep(self, his: [Supper], added: [Supper]) -> List<Behind> {
  added_ids = Set.of(added.map(it => it.id))
  as_copied = Set.of(@suppers.map(it => (it.id, it.day, it.note)))
  unchanged_ids = Set.of(his.filter(it => as_copied.has((it.id, it.day, it.note))).map(it => it.id))
  @behind.filter(
    it => added_ids.has(it.id) or (unchanged_ids.has(it.id) and added_ids.has(it.ahead_id))
  )
}
