// Everything that's saved, and the ways in which it can change.
import json { Json }
import time { Date }
import ../book/book
import ./address { fits_in_address }
import ./behind { Behind, overtaken_by, ties_between }
import ./card { can_be_card, has_its_own_page, is_in_book }
import ./copy_file { CopyFile, entries_of, readable }
import ./history
import ./need { Item, Need, needs_of, needs_of_all, ticks_that_stand }
import ./plan { Planned, SupperCount, is_planned, is_sound_plan, top_up }
import ./progress
import ./recipe { Recipe, find_recipe }
import ./skill { Skill }
import ./suggest { is_ready_for }
import ./supper { Supper }

// A suggestion that he picked for a day, in place of the page's first.
pub data Choice is Json { dish_id: Text, day: Date }

pub type Diary {
  // These are in the order that they were written.
  pub readonly suppers: List<Supper>,
  pub readonly cards: List<Recipe>,
  pub readonly missed_id: Text? = none,
  pub choice: Choice? = none,
  pub readonly behind: List<Behind> = [],
  pub readonly plan: List<Planned> = [],
  // The needs that his ticks cover.
  pub readonly ticks: List<Need> = [],
  // The ids of the dishes that he has said aren't for him.
  pub readonly turned_down: List<Text> = [],
}
  // However a card comes in, it has skills and an id that isn't the book's. This can't be said of
  // every Diary, since one that an earlier version saved with such a card must still be readable.
  claim every method {
    every it in @cards { (old @cards).has(it) or can_be_card(it.dish) }
  }
  // Only writing or removing a supper can touch those that are there, so nothing else can take a
  // skill away.
  claim every method except [write, remove_supper] { @suppers.starts_with(old @suppers) }
  // Only writing can drop the record that one note is behind another.
  claim every method except [write] { @behind.starts_with(old @behind) }
  // Nothing gets in twice, so a correction or a removal is always of the one that he meant.
  claim every method {
    if has_each_supper_once(old @suppers) { has_each_supper_once(@suppers) }
  }
  claim every method {
    if has_each_card_once(old @cards) { has_each_card_once(@cards) }
  }
  // The plan is up to seven different dishes.
  claim every method {
    if is_sound_plan(old @plan) { is_sound_plan(@plan) }
  }
  // He has bought the food, so nothing else takes a dish off the plan or moves it.
  claim every method except [write, remove_card, swap, take_off] { @plan.starts_with(old @plan) }
  // However a dish gets on the plan, it's within reach then.
  claim every method {
    every it in @plan {
      (old @plan).has(it)
        or has_ready(@cards, it.dish_id, @suppers)
        or has_ready(book.recipes, it.dish_id, @suppers)
    }
  }
  // Only he can tick something, and a tick goes only when he unticks it or it's spent.
  claim every method except [tick] {
    every need in @ticks { (old @ticks).has(need) }
  }
  claim every method except [tick, untick, clear_spent_ticks] { @ticks == old @ticks }
  // A dish stays turned down until he asks for it again or says that he misses it.
  claim every method except [offer_again, miss] {
    every id in old @turned_down { @turned_down.has(id) }
  }
  // Only he can turn a dish down, here or in a copy, and never the one that he misses.
  claim every method except [turn_down, bring_in] {
    every id in @turned_down { (old @turned_down).has(id) }
  }
  claim every method {
    if not is_among(old @missed_id, old @turned_down) { not is_among(@missed_id, @turned_down) }
  }
  // Nothing puts a dish on the plan while it's turned down.
  claim every method {
    every it in @plan { (old @plan).has(it) or not @turned_down.has(it.dish_id) }
  }

pub Diary is Json

pub data DayHasNotCome {}
pub data UnfitCard {}

pub fn Diary.new() -> Diary { Diary { suppers: [], cards: [] } }

// All that can be read of a copy, to give to `bring_in`.
pub fn Diary.from_copy(file: CopyFile) -> Diary {
  // It has each supper and card that can be read, whatever else is damaged, and no others.
  claim every supper: Supper {
    result.suppers.has(supper)
      == any entry in file.suppers { json.try_decode<Supper>(entry.text()) == supper }
  }

  claim every card: Recipe {
    result.cards.has(card)
      == any entry in file.cards { json.try_decode<Recipe>(entry.text()) == card }
  }

  Diary {
    suppers: readable<Supper>(file.suppers),
    cards: readable<Recipe>(file.cards),
    missed_id: if file.missed_id is some(id) { json.try_decode<Text>(id.text()) } else { none },
    behind: readable<Behind>(entries_of(file.behind)),
    turned_down: readable<Text>(entries_of(file.turned_down)),
  }
}

spec fn has_each_supper_once(suppers: [Supper]) -> Bool {
  every later in 0..suppers.size {
    every earlier in 0..later { suppers[earlier].id != suppers[later].id }
  }
}

spec fn has_each_card_once(cards: [Recipe]) -> Bool {
  every later in 0..cards.size {
    every earlier in 0..later { cards[earlier].dish.id != cards[later].dish.id }
  }
}

spec fn has_ready(recipes: [Recipe], dish_id: Str, suppers: [Supper]) -> Bool {
  any recipe in recipes {
    recipe.dish.id == dish_id and is_ready_for(recipe.dish, suppers)
  }
}

spec fn is_among(dish_id: Text?, ids: [Text]) -> Bool { dish_id is some(id) and ids.has(id) }

spec fn is_replaced_at<T: Equal>(before: [T], after: [T], at: Int, item: T) -> Bool {
  after.size == before.size and every i in 0..before.size {
    if i == at { after[i] == item } else { after[i] == before[i] }
  }
}

// Adds a supper, or corrects the one that has its id. A day that hasn't come is refused, since it
// would let one evening count as several.
pub fn Diary.write(edit self, supper: Supper, today: Date) {
  spec is_new = every other in old @suppers { other.id != supper.id }
  claim fails == (supper.day > today)
  claim if fails { identical(self, old self) } else { @suppers.has(supper) }
  claim every other in old @suppers { other.id == supper.id or @suppers.has(other) }

  // A new supper goes last, and a correction stays in its place. Nothing else is added or moved,
  // since the order decides which of a day's notes is the last.
  claim if succeeds and is_new { @suppers == old @suppers + [supper] }
  claim if succeeds and not is_new {
    any at in 0..(old @suppers).size {
      (old @suppers)[at].id == supper.id and is_replaced_at(old @suppers, @suppers, at, supper)
    }
  }

  claim identical(self, Diary {
    ..old self,
    suppers: @suppers,
    choice: @choice,
    behind: @behind,
    plan: @plan,
  })

  // A new supper takes its dish off the plan, unless it's from before the dish was planned.
  claim if succeeds and is_new {
    @plan == (old @plan).filter(it => it.dish_id != supper.dish_id or supper.day < it.day)
  } else {
    @plan == old @plan
  }

  // The dish that he has just made is no longer his waiting choice. Any other choice is kept.
  spec is_just_made = is_new and supper.day == today
  claim if is_just_made { @chosen_id(today) != supper.dish_id }
  claim @choice == old @choice
    or (is_just_made and (old @choice)?.dish_id == supper.dish_id and @choice is none)

  // On no day to come does a note that's misdated now take the place of the one that he has
  // written.
  claim if succeeds and is_new and supper.note != "" {
    every any_day: Date {
      history.last_noted(@suppers, @behind, supper.dish_id, any_day) is some(last)
        and last.day <= today
        and (supper.day < today or last == supper)
    }
  }

  // A note stays behind another until he corrects its own day or words.
  claim every it in old @behind {
    @behind.has(it)
      or (it.id == supper.id
        and (is_new or any was in old @suppers {
          was.id == supper.id and (was.day != supper.day or was.note != supper.note)
        }))
  }

  // However a new supper went, it takes no skill away.
  claim every skill: Skill {
    if is_new and progress.has_three_good_days(old @suppers, skill) {
      progress.has_three_good_days(@suppers, skill)
    }
  }

  if supper.day > today { fail DayHasNotCome {} }
  match @suppers.find_where(other => other.id == supper.id) {
    some(at) => {
      was = replace(edit @suppers[at], supper)
      if was.day != supper.day or was.note != supper.note {
        @behind.retain(it => it.id != supper.id)
      }

      if was.dish_id != supper.dish_id or was.note != supper.note {
        @behind.append(overtaken_by(supper, @suppers[..at], today))
      }
    }
    none => {
      @behind.append(overtaken_by(supper, @suppers, today))
      @behind.retain(it => it.id != supper.id)
      @suppers.push(supper)
      @plan.retain(it => it.dish_id != supper.dish_id or supper.day < it.day)
      if supper.day == today and @choice?.dish_id == supper.dish_id { @choice = none }
    }
  }
}

pub fn Diary.remove_supper(edit self, id: Str) {
  claim @suppers == (old @suppers).filter(supper => supper.id != id)
  claim identical(self, Diary { ..old self, suppers: @suppers })

  @suppers.retain(supper => supper.id != id)
}

// Adds a card, or replaces the one that has its id.
pub fn Diary.save_card(edit self, card: Recipe) {
  spec is_new = every other in old @cards { other.dish.id != card.dish.id }
  claim succeeds == can_be_card(card.dish)
  claim if fails { identical(self, old self) } else { @cards.has(card) }
  claim identical(self, Diary { ..old self, cards: @cards })

  // His other cards stay as they were.
  claim if succeeds and is_new { @cards == old @cards + [card] }
  claim if succeeds and not is_new {
    any at in 0..(old @cards).size {
      (old @cards)[at].dish.id == card.dish.id and is_replaced_at(old @cards, @cards, at, card)
    }
  }

  if not can_be_card(card.dish) { fail UnfitCard {} }
  match @cards.find_where(other => other.dish.id == card.dish.id) {
    some(at) => @cards[at] = card
    none => @cards.push(card)
  }
}

pub fn Diary.remove_card(edit self, id: Str) {
  claim @cards == (old @cards).filter(card => card.dish.id != id)
  claim if old @missed_id == id { @missed_id is none } else { @missed_id == old @missed_id }
  claim @suppers == old @suppers and @choice == old @choice
  claim @plan == (old @plan).filter(it => it.dish_id != id)

  @cards.retain(card => card.dish.id != id)
  @plan.retain(it => it.dish_id != id)
  if @missed_id == id { @missed_id = none }
}

// Coming to miss a dish undoes turning it down.
pub fn Diary.miss(edit self, dish_id: Text?) {
  claim @turned_down == (old @turned_down).filter(id => id != dish_id)
  claim identical(self, Diary { ..old self, missed_id: dish_id, turned_down: @turned_down })

  @missed_id = dish_id
  @turned_down.retain(id => id != dish_id)
}

// The dish that he misses can't be turned down. One that's planned stays on the plan.
pub fn Diary.turn_down(edit self, dish_id: Str) {
  spec takes_effect = (old @missed_id) != dish_id and not (old @turned_down).has(dish_id)
  claim every id: Text {
    @turned_down.has(id) == ((old @turned_down).has(id) or (id == dish_id and takes_effect))
  }

  claim if takes_effect and (old @choice)?.dish_id == dish_id {
    @choice is none
  } else {
    @choice == old @choice
  }

  claim identical(self, Diary { ..old self, turned_down: @turned_down, choice: @choice })

  if @missed_id == dish_id or @turned_down.has(dish_id) { return }
  @turned_down.push(dish_id)
  if @choice?.dish_id == dish_id { @choice = none }
}

pub fn Diary.offer_again(edit self, dish_id: Str) {
  claim @turned_down == (old @turned_down).filter(id => id != dish_id)
  claim identical(self, Diary { ..old self, turned_down: @turned_down })

  @turned_down.retain(id => id != dish_id)
}

spec fn is_sound(supper: Supper, today: Date) -> Bool {
  supper.day <= today and fits_in_address(supper.id)
}

spec fn is_wanted(supper: Supper, written: [Supper], today: Date) -> Bool {
  is_sound(supper, today) and every it in written { it.id != supper.id }
}

// Adds the suppers and cards that only `other` has. Where both have one, this diary's is kept.
// It leaves out unfit cards, and suppers that are dated after today or couldn't be opened. What
// `other` has turned down is turned down here too.
pub fn Diary.bring_in(edit self, other: Diary, today: Date) {
  claim @suppers.starts_with(old @suppers) and @cards.starts_with(old @cards)

  // Nothing that's sound is missing afterward.
  claim every supper in other.suppers {
    not is_sound(supper, today) or any kept in @suppers { kept.id == supper.id }
  }

  claim every card in other.cards {
    not can_be_card(card.dish) or any kept in @cards { kept.dish.id == card.dish.id }
  }

  // Nothing is made up, and no supper comes in from a day that hasn't come.
  claim every supper in @suppers {
    (old @suppers).has(supper) or (other.suppers.has(supper) and is_sound(supper, today))
  }

  claim every card in @cards { (old @cards).has(card) or other.cards.has(card) }

  // The suppers keep the copy's order, which decides the last note of a day.
  claim if has_each_supper_once(other.suppers) {
    @suppers == old @suppers + other.suppers.filter(it => is_wanted(it, old @suppers, today))
  }

  // A note that comes in never displaces one of his from the same day.
  claim history.keeps_his_ahead(@suppers, @behind, (old @suppers).size)

  // He takes the copy's dish to miss only if he has none, and hasn't turned that one down.
  claim if old @missed_id is none and not is_among(other.missed_id, old @turned_down) {
    @missed_id == other.missed_id
  } else {
    @missed_id == old @missed_id
  }

  claim @plan == old @plan

  // What either has turned down is turned down, apart from the dish that he misses.
  claim every id: Text {
    @missed_id == id
      or @turned_down.has(id) == ((old @turned_down).has(id) or other.turned_down.has(id))
  }

  // His choice ends if the copy turns that dish down, and otherwise stands.
  claim if old @choice is some(made)
      and @turned_down.has(made.dish_id)
      and not (old @turned_down).has(made.dish_id) {
    @choice is none
  } else {
    @choice == old @choice
  }

  his_count = @suppers.size
  var ids = Set.of(@suppers.map(supper => supper.id))
  for at, supper in other.suppers {
    invariant every id: Text {
      ids.has(id) == any kept in @suppers { kept.id == id }
    }

    invariant every seen in other.suppers[..at] { not is_sound(seen, today) or ids.has(seen.id) }
    invariant if has_each_supper_once(other.suppers) {
      @suppers
        == old @suppers + other.suppers[..at].filter(it => is_wanted(it, old @suppers, today))
    }

    if supper.day > today or not fits_in_address(supper.id) { continue }
    if ids.add(supper.id) { @suppers.push(supper) }
  }

  (his, added) = (@suppers[..his_count], @suppers[his_count..])
  @behind.append(other.order_to_keep(his, added))
  @behind.append(ties_between(added, his))
  proof history.his_own_notes_win_ties(@suppers, @behind, his_count)

  for card in other.cards {
    if not can_be_card(card.dish) { continue }
    if not @cards.any(it => it.dish.id == card.dish.id) { @cards.push(card) }
  }

  if @missed_id is none and other.missed_id is some(id) and not @turned_down.has(id) {
    @missed_id = id
  }

  for id in other.turned_down { @turn_down(id) }
}

// What a copy knows of the order of the notes that it has `added`. It doesn't reorder `his` among
// themselves, or hold back one whose day or note he has corrected.
fn Diary.order_to_keep(self, his: [Supper], added: [Supper]) -> List<Behind> {
  added_ids = Set.of(added.map(it => it.id))
  as_copied = Set.of(@suppers.map(it => (it.id, it.day, it.note)))
  unchanged_ids = Set.of(his.filter(it => as_copied.has((it.id, it.day, it.note))).map(it => it.id))
  @behind.filter(
    it => added_ids.has(it.id) or (unchanged_ids.has(it.id) and added_ids.has(it.ahead_id))
  )
}

// The cards to show beside the book. An earlier version may have taken in one with a book's id.
pub fn Diary.listed_cards(self) -> List<Recipe> {
  claim every card in result { @cards.has(card) and not is_in_book(card.dish.id) }
  claim every card in @cards {
    if can_be_card(card.dish) { result.has(card) }
  }

  @cards.filter(card => has_its_own_page(card.dish))
}

pub fn Diary.recipes(self) -> List<Recipe> {
  claim every recipe in result { @cards.has(recipe) or book.recipes.has(recipe) }

  @listed_cards() + book.recipes
}

pub fn Diary.planned_recipes(self) -> List<Recipe> {
  claim every recipe in result { is_planned(@plan, recipe.dish.id) }
  claim every it in @plan {
    if find_recipe(@recipes(), it.dish_id) is some(recipe) { result.has(recipe) }
  }

  recipes = @recipes()
  @plan.filter_map(it => find_recipe(recipes, it.dish_id))
}

pub fn Diary.recipes_to_shop_for(self) -> List<Recipe> {
  claim every recipe: Recipe {
    result.has(recipe) == (@planned_recipes().has(recipe) and is_ready_for(recipe.dish, @suppers))
  }

  shown = progress.shown_skills(@suppers)
  @planned_recipes().filter(recipe => recipe.dish.can_be_offered(shown))
}

// A planned dish that's within reach has this need.
pub spec fn Diary.is_to_buy(self, need: Need) -> Bool {
  any recipe in @planned_recipes() {
    is_ready_for(recipe.dish, @suppers) and needs_of(recipe).has(need)
  }
}

pub fn Diary.needs_to_buy(self) -> List<Need> {
  claim every need: Need { result.has(need) == @is_to_buy(need) }

  needs_of_all(@recipes_to_shop_for())
}

spec fn Diary.is_ready_to_plan(self, dish_id: Str) -> Bool {
  not @turned_down.has(dish_id)
    and find_recipe(@recipes(), dish_id) is some(found)
    and is_ready_for(found.dish, @suppers)
}

// Tops the plan up to `count` dishes, from the ids in `order`. Another tab may have changed the
// diary since that order was worked out, so each dish is judged afresh.
pub fn Diary.plan_suppers(edit self, count: SupperCount, order: [Text], today: Date) {
  claim identical(self, Diary { ..old self, plan: @plan })
  claim every it in @plan[(old @plan).size..] { it.day == today and order.has(it.dish_id) }

  // It stops at `count`, and short of that only if the dishes have run out.
  claim @plan.size <= max(count, (old @plan).size)
  claim @plan.size >= count
    or every id in order { is_planned(@plan, id) or not @is_ready_to_plan(id) }

  recipes = @recipes()
  shown = progress.shown_skills(@suppers)
  offered = order
    .filter_map(id => find_recipe(recipes, id)?.dish)
    .filter(dish => dish.can_be_offered(shown) and not @turned_down.has(dish.id))
  prove every dish in offered { is_ready_for(dish, @suppers) }
  prove every dish in offered {
    any recipe in recipes { recipe.dish == dish }
  }

  prove every dish in offered { has_ready(recipes, dish.id, @suppers) }
  prove every dish in offered {
    has_ready(@cards, dish.id, @suppers) or has_ready(book.recipes, dish.id, @suppers)
  }

  top_up(edit @plan, count, offered, recipes, shown, today)
}

// Puts another dish in a planned one's place, if it's unplanned, within reach and not turned down.
pub fn Diary.swap(edit self, planned_id: Str, dish_id: Str, today: Date) {
  claim identical(self, Diary { ..old self, plan: @plan })
  claim if is_planned(old @plan, planned_id)
      and not is_planned(old @plan, dish_id)
      and @is_ready_to_plan(dish_id) {
    any at in 0..(old @plan).size {
      (old @plan)[at].dish_id == planned_id
        and is_replaced_at(old @plan, @plan, at, Planned { dish_id, day: today })
    }
  } else {
    @plan == old @plan
  }

  at = @plan.find_where(it => it.dish_id == planned_id) else return
  wanted = find_recipe(@recipes(), dish_id) else return
  if is_planned(@plan, dish_id) or @turned_down.has(dish_id) { return }
  if not wanted.dish.can_be_offered(progress.shown_skills(@suppers)) { return }
  @plan[at] = Planned { dish_id, day: today }
}

pub fn Diary.take_off(edit self, dish_id: Str) {
  claim @plan == (old @plan).filter(it => it.dish_id != dish_id)
  claim identical(self, Diary { ..old self, plan: @plan })

  @plan.retain(it => it.dish_id != dish_id)
}

// The tick covers just the needs that he was `shown`, whatever another tab has planned since.
pub fn Diary.tick(edit self, shown: [Need]) {
  claim @ticks == old @ticks + shown
  claim identical(self, Diary { ..old self, ticks: @ticks })

  @ticks.extend(shown)
}

pub fn Diary.untick(edit self, item: Item) {
  claim @ticks == (old @ticks).filter(need => need.item != item)
  claim identical(self, Diary { ..old self, ticks: @ticks })

  @ticks.retain(need => need.item != item)
}

// A planned dish has this need, though the dish may be waiting.
pub spec fn Diary.is_on_plan(self, need: Need) -> Bool {
  any recipe in @planned_recipes() { needs_of(recipe).has(need) }
}

// This follows every change. It forgets the needs that have left the plan, so that one that comes
// back is a new need, and clears for good a tick whose item has a need that it doesn't cover.
pub fn Diary.clear_spent_ticks(edit self) {
  claim every need: Need {
    @ticks.has(need)
      == ((old @ticks).has(need) and @is_on_plan(need) and every other in old @needs_to_buy() {
        other.item != need.item or (old @ticks).has(other)
      })
  }

  claim identical(self, Diary { ..old self, ticks: @ticks })

  if @ticks.is_empty() { return }
  @ticks = ticks_that_stand(@ticks, needs_of_all(@planned_recipes()), @needs_to_buy())
}

// A choice stands until he cooks on its day or later, since he may have shopped for it. If he makes
// that dish sooner, `write` clears it.
pub fn Diary.chosen_id(self, today: Date) -> Text? {
  claim if @choice is some(made) and every it in @suppers { it.day < made.day or it.day > today } {
    result == made.dish_id
  } else {
    result is none
  }

  choice = try @choice
  if @suppers.any(supper => choice.day <= supper.day <= today) { none } else { choice.dish_id }
}

// What the browser keeps reads back as the diary that it was.
pub proof fn a_saved_diary_reads_back(diary: Diary) {
  claim json.try_decode<Diary>(json.encode(diary)) == diary
}
