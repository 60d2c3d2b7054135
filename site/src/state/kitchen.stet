// The diary that's open, which is his own or the sample, and all that follows from it. The screens
// read it here, and can change it only by these functions.
import ../book/sample
import ../rules/copying { ReadCopy, Report }
import ../rules/correction
import ../rules/diary { Diary }
import ../rules/history
import ../rules/path { Stop }
import ../rules/place
import ../rules/plan { SupperCount }
import ../rules/progress
import ../rules/reason { Aim }
import ../rules/recipe { Picture, Recipe, find_recipe }
import ../rules/shopping { Row }
import ../rules/suggest
import ../rules/supper { Supper }
import ./calendar
import ./damage
import ./store

// While the sample is open it stands in for his diary, and nothing is saved.
var sample_diary: Diary? = none

pub live is_sample = @sample_diary is not none
pub live current = @sample_diary else store.own_diary
pub live suppers = @current.suppers
pub live shown = progress.shown_skills(@suppers)
pub live cards = @current.listed_cards()
pub live recipes = @current.recipes()
pub live dishes = @recipes.map(recipe => recipe.dish)
live turned_down = @current.turned_down
pub live next_day = history.next_supper_day(@suppers, calendar.today)

// The dish that he misses, and the day that it first went well.
pub live goal = @dishes.first_where(dish => dish.id == @current.missed_id)

pub live arrived_on = if @goal is some(goal) {
  history.first_went_well(@suppers, goal.id)
} else {
  none
}

// The dishes that lie ahead on the path, ending with the goal.
pub live stops: List<Stop> = if @goal is some(goal) and @arrived_on is none {
  path.stops(goal, @dishes, @shown, turned_down: @turned_down)
    else panic("the book teaches every skill")
} else {
  []
}

pub live suggestions = suggest.suggest(
  @dishes,
  @suppers,
  calendar.today,
  aim: aim(),
  chosen: @current.chosen_id(calendar.today),
  behind: @current.behind,
  planned: @current.plan.map(it => it.dish_id),
  turned_down: @turned_down,
)

pub live places = place.places(@current, calendar.today)
pub live shopping_list = shopping.list_for(@current)

fn aim() -> Aim? {
  Aim { goal_id: (try @goal).id, next_id: (try @stops.first()).dish.id }
}

pub fn recipe_for(dish_id: Str) -> Recipe? { find_recipe(@recipes, dish_id) }

// This is none for a dish from the book, which can't be changed.
pub fn card_for(dish_id: Str) -> Recipe? { @cards.first_where(card => card.dish.id == dish_id) }

pub fn is_turned_down(dish_id: Str) -> Bool { @turned_down.has(dish_id) }

pub fn last_noted(dish_id: Str) -> Supper? {
  history.last_noted(@suppers, @current.behind, dish_id, calendar.today)
}

// A supper can outlast its recipe card.
pub fn picture_for(dish_id: Str) -> Picture { recipe_for(dish_id)?.picture else :card }

pub fn open_sample() { @sample_diary = sample.diary_until(calendar.today) }

pub fn close_sample() { @sample_diary = none }

fn change<R: Owned, E>(make_change: pure fn(edit Diary) -> R fails E) -> R {
  if edit @sample_diary is some(opened) {
    answer = make_change(edit opened)
    opened.clear_spent_ticks()
    answer
  } else {
    answer = store.change(make_change)
    damage.look_again()
    answer
  }
}

pub fn choose(dish_id: Str) {
  day = @next_day
  change(it => it.choose(dish_id, day))
}

// `opened` is what the form began with, if this is a correction. Fails if the day hasn't come.
pub fn write(opened: Supper?, edited: Supper) {
  today = calendar.today
  change(it => it.write(correction.supper_for(it, opened, edited), today))
}

pub fn miss(dish_id: Text?) { change(it => it.miss(dish_id)) }

pub fn turn_down(dish_id: Str) { change(it => it.turn_down(dish_id)) }

pub fn offer_again(dish_id: Str) { change(it => it.offer_again(dish_id)) }

pub fn remove_supper(id: Str) { change(it => it.remove_supper(id)) }

// Fails if the card is unfit, as one with no skills is.
pub fn save_card(opened: Recipe, edited: Recipe) {
  change(it => it.save_card(correction.card_for(it, opened, edited)))
}

pub fn remove_card(id: Str) { change(it => it.remove_card(id)) }

// The report is of the diary that the copy went into, which may be newer than this tab had.
pub fn bring_in(copied: ReadCopy) -> Report {
  today = calendar.today
  change(it => copying.bring_in(edit it, copied, today))
}

pub fn plan_suppers(count: SupperCount) {
  (order, today) = (@suggestions.map(it => it.dish.id), calendar.today)
  change(it => it.plan_suppers(count, order, today))
}

pub fn swap(planned_id: Str, dish_id: Str) {
  today = calendar.today
  change(it => it.swap(planned_id, dish_id, today))
}

pub fn take_off(dish_id: Str) { change(it => it.take_off(dish_id)) }

pub fn set_ticked(row: Row, is_ticked: Bool) {
  change(it => if is_ticked { it.tick(row.needs) } else { it.untick(row.item) })
}
