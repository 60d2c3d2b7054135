// His recipe cards, and their place beside the book.
part of diary

pub data UnfitCard {}

// Adds a card, or replaces the one that has its id.
pub fn Diary.save_card(edit self, card: Recipe) {
  spec is_new = every other in old @cards { other.dish.id != card.dish.id }
  claim succeeds == can_be_card(card.dish)
  claim if fails { identical(self, old self) } else { @cards.has(card) }
  claim identical(self, Diary { ..old self, cards: @cards })

  // His other cards stay as they were.
  claim if succeeds and is_new { @cards == old @cards + [card] }
  claim if succeeds and not is_new {
    any at in 0..(old @cards).size {
      (old @cards)[at].dish.id == card.dish.id and is_replaced_at(old @cards, @cards, at, card)
    }
  }

  if not can_be_card(card.dish) { fail UnfitCard {} }
  match @cards.find_where(other => other.dish.id == card.dish.id) {
    some(at) => @cards[at] = card
    none => @cards.push(card)
  }
}

pub fn Diary.remove_card(edit self, id: Str) {
  claim @cards == (old @cards).filter(card => card.dish.id != id)
  claim if old @missed_id == id { @missed_id is none } else { @missed_id == old @missed_id }
  claim @suppers == old @suppers and @choice == old @choice
  claim @plan == (old @plan).filter(it => it.dish_id != id)

  @cards.retain(card => card.dish.id != id)
  @plan.retain(it => it.dish_id != id)
  if @missed_id == id { @missed_id = none }
}

// The cards to show beside the book. An earlier version may have taken in one with a book's id.
pub fn Diary.listed_cards(self) -> List<Recipe> {
  claim every card in result { @cards.has(card) and not is_in_book(card.dish.id) }
  claim every card in @cards {
    if can_be_card(card.dish) { result.has(card) }
  }

  @cards.filter(card => has_its_own_page(card.dish))
}

pub fn Diary.recipes(self) -> List<Recipe> {
  claim every recipe in result { @cards.has(recipe) or book.recipes.has(recipe) }

  @listed_cards() + book.recipes
}
