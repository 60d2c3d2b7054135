// The diary as it's saved in the browser, and all that follows from it. The screens read it here,
// and can change it only by these functions.
import browser
import json
import storage
import ../book/sample
import ../rules/copying { ReadCopy, Report }
import ../rules/correction
import ../rules/diary { Diary }
import ../rules/history
import ../rules/path { Stop }
import ../rules/place
import ../rules/plan { SupperCount }
import ../rules/progress
import ../rules/reason { Heading }
import ../rules/recipe { Picture, Recipe, find_recipe }
import ../rules/shopping { Row }
import ../rules/suggest
import ../rules/supper { Supper }
import ./calendar

const diary_key = "diary"

// Before the slot saves over text that it can't read, it copies that text here. If this is taken,
// it goes on to "diary.unread.2", and so on.
const set_aside_key = "diary.unread"

// This area outlasts a crash of the browser.
live store = storage.slot(diary_key, Diary(), area: :unsent, shows_notice: false)
live other_tabs = storage.watch(diary_key, on.outside_change: look_for_damage())

// The saved diaries that couldn't be read, oldest first. Each stays until he says to forget it.
pub var damaged = find_damaged()

// While the sample is open it stands in for his diary, and nothing is saved.
var sample_diary: Diary? = none

pub live has_save_failed = @store.has_failed

// This goes by his own diary even while the sample is open, as `has_save_failed` does.
pub live has_own_plan = not @store.value.plan.is_empty()

pub live is_sample = @sample_diary is not none
pub live current = @sample_diary else @store.value
pub live suppers = @current.suppers
pub live shown = progress.shown_skills(@suppers)
pub live cards = @current.listed_cards()
pub live recipes = @current.recipes()
pub live dishes = @recipes.map(recipe => recipe.dish)
live turned_down = @current.turned_down
pub live next_day = history.next_supper_day(@suppers, calendar.today)

// The dish that he misses, and the day that it first went well.
pub live goal = @dishes.first_where(dish => dish.id == @current.missed_id)

pub live arrived_on = if @goal is some(goal) {
  history.first_went_well(@suppers, goal.id)
} else {
  none
}

// The dishes that lie ahead on the path, ending with the goal.
pub live stops: List<Stop> = if @goal is some(goal) and @arrived_on is none {
  path.stops(goal, @dishes, @shown, turned_down: @turned_down)
    else panic("the book teaches every skill")
} else {
  []
}

pub live suggestions = suggest.suggest(
  @dishes,
  @suppers,
  calendar.today,
  heading: heading(),
  chosen: @current.chosen_id(calendar.today),
  behind: @current.behind,
  planned: @current.plan.map(it => it.dish_id),
  turned_down: @turned_down,
)

pub live places = place.places(@current, calendar.today)
pub live shopping_list = shopping.list_for(@current)

// `router.ask_before_leaving` would also ask at each move between screens, which loses nothing.
task keep_unsaved_changes {
  run while @has_save_failed
  window.on_beforeunload(event => event.prevent_default())
}

fn heading() -> Heading? {
  Heading { goal_id: (try @goal).id, next_id: (try @stops.first()).dish.id }
}

pub fn recipe_for(dish_id: Str) -> Recipe? { find_recipe(@recipes, dish_id) }

// This is none for a dish from the book, which can't be changed.
pub fn card_for(dish_id: Str) -> Recipe? { @cards.first_where(card => card.dish.id == dish_id) }

pub fn is_turned_down(dish_id: Str) -> Bool { @turned_down.has(dish_id) }

pub fn last_noted(dish_id: Str) -> Supper? {
  history.last_noted(@suppers, @current.behind, dish_id, calendar.today)
}

// A supper can outlast its recipe card.
pub fn picture_for(dish_id: Str) -> Picture { recipe_for(dish_id)?.picture else :card }

pub fn open_sample() { @sample_diary = sample.diary_until(calendar.today) }

pub fn close_sample() { @sample_diary = none }

fn change<R: Owned, E>(make_change: pure fn(edit Diary) -> R fails E) -> R {
  if edit @sample_diary is some(opened) {
    answer = make_change(edit opened)
    opened.clear_spent_ticks()
    answer
  } else {
    answer = @store.change(saved => {
      var changed = copy saved
      made = make_change(edit changed)
      changed.clear_spent_ticks()
      put_in_place(edit saved, changed)
      made
    })

    look_for_damage()
    answer
  }
}

// Every change to his diary passes through here, so that app.stet can claim what none may lose.
fn put_in_place(edit saved: Diary, take changed: Diary) { saved = changed }

pub fn choose(dish_id: Str) {
  day = @next_day
  change(it => it.choose(dish_id, day))
}

// `opened` is what the form began with, if this is a correction. Fails if the day hasn't come.
pub fn write(opened: Supper?, edited: Supper) {
  today = calendar.today
  change(it => it.write(correction.supper_for(it, opened, edited), today))
}

pub fn miss(dish_id: Text?) { change(it => it.miss(dish_id)) }

pub fn turn_down(dish_id: Str) { change(it => it.turn_down(dish_id)) }

pub fn offer_again(dish_id: Str) { change(it => it.offer_again(dish_id)) }

pub fn remove_supper(id: Str) { change(it => it.remove_supper(id)) }

// Fails if the card is unfit, as one with no skills is.
pub fn save_card(opened: Recipe, edited: Recipe) {
  change(it => it.save_card(correction.card_for(it, opened, edited)))
}

pub fn remove_card(id: Str) { change(it => it.remove_card(id)) }

// The report is of the diary that the copy went into, which may be newer than this tab had.
pub fn bring_in(copied: ReadCopy) -> Report {
  today = calendar.today
  change(it => copying.bring_in(edit it, copied, today))
}

pub fn plan_suppers(count: SupperCount) {
  (order, today) = (@suggestions.map(it => it.dish.id), calendar.today)
  change(it => it.plan_suppers(count, order, today))
}

pub fn swap(planned_id: Str, dish_id: Str) {
  today = calendar.today
  change(it => it.swap(planned_id, dish_id, today))
}

pub fn take_off(dish_id: Str) { change(it => it.take_off(dish_id)) }

pub fn set_ticked(row: Row, is_ticked: Bool) {
  change(it => if is_ticked { it.tick(row.needs) } else { it.untick(row.item) })
}

fn set_aside_keys() -> List<Text> {
  keys = Storage.keys(:unsent).filter(key => key.starts_with(set_aside_key))
  keys.sorted_by(key => (key.size, key))
}

fn find_damaged() -> List<Text> {
  set_aside = set_aside_keys().filter_map(key => Storage.get(:unsent, key))
  text = Storage.get(:unsent, diary_key) else return set_aside
  if json.try_decode<Diary>(text) is not none { return set_aside }
  set_aside.filter(it => it != text) + [text]
}

fn look_for_damage() { @damaged = find_damaged() }

// This goes by the text, since another tab may have moved it while he was being asked.
pub fn forget_damaged(text: Str) {
  if Storage.get(:unsent, diary_key) == text {
    _ = Storage.set(:unsent, diary_key, none)

    // A slot with an unsaved change would take that for another tab's work, and never save again.
    if @store.has_failed { @store.set(@store.value) }
  }

  for key in set_aside_keys() {
    if Storage.get(:unsent, key) == text { _ = Storage.set(:unsent, key, none) }
  }

  look_for_damage()
}
