// The diary as it's saved in the browser, and all that follows from it. The screens read it here,
// and can change it only by these functions.
import storage
import ../book/book
import ../book/sample
import ../rules/correction
import ../rules/diary { Choice, Diary }
import ../rules/history
import ../rules/path { Stop }
import ../rules/progress
import ../rules/reason { Heading }
import ../rules/recipe { Picture, Recipe }
import ../rules/suggest
import ../rules/supper { Supper }
import ./calendar

// This area outlasts a crash of the browser.
live store = storage.slot("diary", Diary(), area: :unsent, shows_notice: false)

// While the sample is open it stands in for his diary, and nothing is saved.
var sample_diary: Diary? = none

pub live has_save_failed = @store.has_failed
pub live is_damaged = @store.is_unreadable
pub live is_sample = @sample_diary is not none
pub live current = @sample_diary else @store.value
pub live suppers = @current.suppers
pub live shown = progress.shown_skills(@suppers)
pub live cards = @current.listed_cards()
pub live recipes = @cards + book.recipes
pub live dishes = @recipes.map(recipe => recipe.dish)
pub live next_day = history.next_supper_day(@suppers, calendar.today)

// The dish that he misses, and the day that it first went well.
pub live goal = @dishes.first_where(dish => dish.id == @current.missed_id)

pub live arrived_on = if @goal is some(goal) {
  history.first_went_well(@suppers, goal.id)
} else {
  none
}

// The dishes that lie ahead on the path, ending with the goal.
pub live stops: List<Stop> = if @goal is some(goal) and @arrived_on is none {
  path.stops(goal, @dishes, @shown) else panic("the book teaches every skill")
} else {
  []
}

pub live suggestions = suggest.suggest(
  @dishes,
  @suppers,
  calendar.today,
  heading: heading(),
  chosen: @current.chosen_id(calendar.today),
)

fn heading() -> Heading? {
  Heading { goal_id: (try @goal).id, next_id: (try @stops.first()).dish.id }
}

pub fn recipe_for(dish_id: Str) -> Recipe? {
  @recipes.first_where(recipe => recipe.dish.id == dish_id)
}

// This is none for a dish from the book, which can't be changed.
pub fn card_for(dish_id: Str) -> Recipe? { @cards.first_where(card => card.dish.id == dish_id) }

// A supper can outlast its recipe card.
pub fn picture_for(dish_id: Str) -> Picture { recipe_for(dish_id)?.picture else :card }

pub fn open_sample() { @sample_diary = sample.diary_until(calendar.today) }

pub fn close_sample() { @sample_diary = none }

fn change<E>(make_change: pure fn(edit Diary) fails E) {
  if edit @sample_diary is some(opened) {
    make_change(edit opened)
  } else {
    @store.change(make_change)
  }
}

pub fn choose(dish_id: Str) {
  choice = Choice { dish_id, day: @next_day }
  change(it => it.choice = choice)
}

// `opened` is what the form began with, if this is a correction. Fails if the day hasn't come.
pub fn write(opened: Supper?, edited: Supper) {
  today = calendar.today
  change(it => it.write(correction.supper_for(it, opened, edited), today))
}

pub fn miss(dish_id: Text?) { change(it => it.missed_id = dish_id) }

pub fn remove_supper(id: Str) { change(it => it.remove_supper(id)) }

// Fails if the card is unfit, as one with no skills is.
pub fn save_card(opened: Recipe, edited: Recipe) {
  change(it => it.save_card(correction.card_for(it, opened, edited)))
}

pub fn remove_card(id: Str) { change(it => it.remove_card(id)) }

pub fn bring_in(other: Diary) {
  today = calendar.today
  change(it => it.bring_in(other, today))
}
