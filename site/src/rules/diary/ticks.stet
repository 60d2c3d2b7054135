// What the plan needs him to buy, and which of that he has ticked.
part of diary

pub fn Diary.recipes_to_shop_for(self) -> List<Recipe> {
  claim every recipe: Recipe {
    result.has(recipe) == (@planned_recipes().has(recipe) and is_ready_for(recipe.dish, @suppers))
  }

  shown = progress.shown_skills(@suppers)
  @planned_recipes().filter(recipe => recipe.dish.can_be_offered(shown))
}

// A planned dish that's within reach has this need.
pub spec fn Diary.is_to_buy(self, need: Need) -> Bool {
  any recipe in @planned_recipes() {
    is_ready_for(recipe.dish, @suppers) and needs_of(recipe).has(need)
  }
}

pub fn Diary.needs_to_buy(self) -> List<Need> {
  claim every need: Need { result.has(need) == @is_to_buy(need) }

  needs_of_all(@recipes_to_shop_for())
}

// The tick covers just the needs that he was `shown`, whatever another tab has planned since.
pub fn Diary.tick(edit self, shown: [Need]) {
  claim @ticks == old @ticks + shown
  claim identical(self, Diary { ..old self, ticks: @ticks })

  @ticks.extend(shown)
}

pub fn Diary.untick(edit self, item: Item) {
  claim @ticks == (old @ticks).filter(need => need.item != item)
  claim identical(self, Diary { ..old self, ticks: @ticks })

  @ticks.retain(need => need.item != item)
}

// A planned dish has this need, though the dish may be waiting.
pub spec fn Diary.is_on_plan(self, need: Need) -> Bool {
  any recipe in @planned_recipes() { needs_of(recipe).has(need) }
}

// This follows every change. It forgets the needs that have left the plan, so that one that comes
// back is a new need, and clears for good a tick whose item has a need that it doesn't cover.
pub fn Diary.clear_spent_ticks(edit self) {
  claim every need: Need {
    @ticks.has(need)
      == ((old @ticks).has(need) and @is_on_plan(need) and every other in old @needs_to_buy() {
        other.item != need.item or (old @ticks).has(other)
      })
  }

  claim identical(self, Diary { ..old self, ticks: @ticks })

  if @ticks.is_empty() { return }
  @ticks = ticks_that_stand(@ticks, needs_of_all(@planned_recipes()), @needs_to_buy())
}
