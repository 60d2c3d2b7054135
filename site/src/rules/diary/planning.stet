// Putting dishes on the plan, and taking them off.
part of diary

pub fn Diary.planned_recipes(self) -> List<Recipe> {
  claim every recipe in result { is_planned(@plan, recipe.dish.id) }
  claim every it in @plan {
    if find_recipe(@recipes(), it.dish_id) is some(recipe) { result.has(recipe) }
  }

  recipes = @recipes()
  @plan.filter_map(it => find_recipe(recipes, it.dish_id))
}

spec fn Diary.is_ready_to_plan(self, dish_id: Str) -> Bool {
  not @turned_down.has(dish_id)
    and find_recipe(@recipes(), dish_id) is some(found)
    and is_ready_for(found.dish, @suppers)
}

// Tops the plan up to `count` dishes, from the ids in `order`. Another tab may have changed the
// diary since that order was worked out, so each dish is judged afresh.
pub fn Diary.plan_suppers(edit self, count: SupperCount, order: [Text], today: Date) {
  claim identical(self, Diary { ..old self, plan: @plan })
  claim every it in @plan[(old @plan).size..] { it.day == today and order.has(it.dish_id) }

  // It stops at `count`, and short of that only if the dishes have run out.
  claim @plan.size <= max(count, (old @plan).size)
  claim @plan.size >= count
    or every id in order { is_planned(@plan, id) or not @is_ready_to_plan(id) }

  recipes = @recipes()
  shown = progress.shown_skills(@suppers)
  offered = order
    .filter_map(id => find_recipe(recipes, id)?.dish)
    .filter(dish => dish.can_be_offered(shown) and not @turned_down.has(dish.id))
  prove every dish in offered { is_ready_for(dish, @suppers) }
  prove every dish in offered {
    any recipe in recipes { recipe.dish == dish }
  }

  prove every dish in offered { has_ready(recipes, dish.id, @suppers) }
  prove every dish in offered {
    has_ready(@cards, dish.id, @suppers) or has_ready(book.recipes, dish.id, @suppers)
  }

  top_up(edit @plan, count, offered, recipes, shown, today)
}

// Puts another dish in a planned one's place, if it's unplanned, within reach and not turned down.
pub fn Diary.swap(edit self, planned_id: Str, dish_id: Str, today: Date) {
  claim identical(self, Diary { ..old self, plan: @plan })
  claim if is_planned(old @plan, planned_id)
      and not is_planned(old @plan, dish_id)
      and @is_ready_to_plan(dish_id) {
    any at in 0..(old @plan).size {
      (old @plan)[at].dish_id == planned_id
        and is_replaced_at(old @plan, @plan, at, Planned { dish_id, day: today })
    }
  } else {
    @plan == old @plan
  }

  at = @plan.find_where(it => it.dish_id == planned_id) else return
  recipe = find_recipe(@recipes(), dish_id) else return
  if is_planned(@plan, dish_id) or @turned_down.has(dish_id) { return }
  if not recipe.dish.can_be_offered(progress.shown_skills(@suppers)) { return }
  @plan[at] = Planned { dish_id, day: today }
}

pub fn Diary.take_off(edit self, dish_id: Str) {
  claim @plan == (old @plan).filter(it => it.dish_id != dish_id)
  claim identical(self, Diary { ..old self, plan: @plan })

  @plan.retain(it => it.dish_id != dish_id)
}
