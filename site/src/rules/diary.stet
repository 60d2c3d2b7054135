// Everything that's saved, and the rules that every change to it keeps. The changes themselves are
// in diary/, by subject.
import json { Json }
import time { Date }
import ../book/book
import ./address { fits_in_address }
import ./behind { Behind, order_from_copy, overtaken_by, ties_between }
import ./card { can_be_card, has_its_own_page, is_in_book }
import ./copy_file { CopyFile, entries_of, readable }
import ./history
import ./need { Item, Need, needs_of, needs_of_all, ticks_that_stand }
import ./plan { Planned, SupperCount, is_planned, is_sound_plan, top_up }
import ./progress
import ./recipe { Recipe, find_recipe, has_each_card_once }
import ./skill { Skill }
import ./suggest { is_ready_for }
import ./supper { Supper, has_each_supper_once }

part diary/cards, diary/copies, diary/planning, diary/suppers, diary/ticks, diary/wishes

// A suggestion that he picked for a day, in place of the page's first.
pub data Choice is Json { dish_id: Text, day: Date }

pub type Diary {
  // These are in the order that they were written.
  pub readonly suppers: List<Supper>,
  pub readonly cards: List<Recipe>,
  pub readonly missed_id: Text? = none,
  pub readonly choice: Choice? = none,
  pub readonly behind: List<Behind> = [],
  pub readonly plan: List<Planned> = [],
  // The needs that his ticks cover.
  pub readonly ticks: List<Need> = [],
  // The ids of the dishes that he has said aren't for him.
  pub readonly turned_down: List<Text> = [],
}
  // However a card comes in, it has skills and an id that isn't the book's. This can't be said of
  // every Diary, since one that an earlier version saved with such a card must still be readable.
  claim every method {
    every it in @cards { (old @cards).has(it) or can_be_card(it.dish) }
  }
  // Only writing or removing a supper can touch those that are there, so nothing else can take a
  // skill away.
  claim every method except [write, remove_supper] { @suppers.starts_with(old @suppers) }
  // Only writing can drop the record that one note is behind another.
  claim every method except [write] { @behind.starts_with(old @behind) }
  // Nothing gets in twice, so a correction or a removal is always of the one that he meant.
  claim every method {
    if has_each_supper_once(old @suppers) { has_each_supper_once(@suppers) }
  }
  claim every method {
    if has_each_card_once(old @cards) { has_each_card_once(@cards) }
  }
  // The plan is up to seven different dishes.
  claim every method {
    if is_sound_plan(old @plan) { is_sound_plan(@plan) }
  }
  // He has bought the food, so nothing else takes a dish off the plan or moves it.
  claim every method except [write, remove_card, swap, take_off] { @plan.starts_with(old @plan) }
  // However a dish gets on the plan, it's within reach then.
  claim every method {
    every it in @plan {
      (old @plan).has(it)
        or has_ready(@cards, it.dish_id, @suppers)
        or has_ready(book.recipes, it.dish_id, @suppers)
    }
  }
  // Only he can tick something, and a tick goes only when he unticks it or it's spent.
  claim every method except [tick] {
    every need in @ticks { (old @ticks).has(need) }
  }
  claim every method except [tick, untick, clear_spent_ticks] { @ticks == old @ticks }
  // A dish stays turned down until he asks for it again or says that he misses it.
  claim every method except [offer_again, miss] {
    every id in old @turned_down { @turned_down.has(id) }
  }
  // Only he can turn a dish down, here or in a copy, and never the one that he misses.
  claim every method except [turn_down, bring_in] {
    every id in @turned_down { (old @turned_down).has(id) }
  }
  claim every method {
    if not is_among(old @missed_id, old @turned_down) { not is_among(@missed_id, @turned_down) }
  }
  // Only he can choose a dish. Any other change keeps his choice or ends it.
  claim every method except [choose] { @choice == old @choice or @choice is none }
  // Nothing puts a dish on the plan while it's turned down.
  claim every method {
    every it in @plan { (old @plan).has(it) or not @turned_down.has(it.dish_id) }
  }

pub Diary is Json

pub fn Diary.new() -> Diary { Diary { suppers: [], cards: [] } }

spec fn has_ready(recipes: [Recipe], dish_id: Str, suppers: [Supper]) -> Bool {
  any recipe in recipes {
    recipe.dish.id == dish_id and is_ready_for(recipe.dish, suppers)
  }
}

spec fn is_among(dish_id: Text?, ids: [Text]) -> Bool { dish_id is some(id) and ids.has(id) }

spec fn is_replaced_at<T: Equal>(before: [T], after: [T], at: Int, item: T) -> Bool {
  after.size == before.size and every i in 0..before.size {
    if i == at { after[i] == item } else { after[i] == before[i] }
  }
}

// What the browser keeps reads back as the diary that it was.
pub proof fn a_saved_diary_reads_back(diary: Diary) {
  claim json.try_decode<Diary>(json.encode(diary)) == diary
}
