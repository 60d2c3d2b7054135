// Compares the plan, the list and the ticks with a model that's written from README.md. The model
// takes the order of suggestions and the book's things as given.
import random
import ../book/book
import ../book/ingredients
import ./examples { dish_of, february, made }
import ./place
import ./skill { Skill }
import ./suggest
import ./supper { Supper }

// A need's `number` is never used again, so one that leaves and comes back is another need.
data ModelNeed { number: Int, dish_id: Text, row: Text }
data ModelDish { id: Text, day: Int }

type Model {
  today: Int = 2,
  suppers: List<Supper> = [],
  cards: List<Recipe> = [],
  plan: List<ModelDish> = [],
  turned_down: Set<Text> = Set(),
  needs: List<ModelNeed> = [],
  needs_so_far: Int = 0,
  // For each ticked row, the needs that it showed when he ticked it.
  ticks: Map<Text, List<Int>> = Map(),
}

fn Model.recipe(self, id: Str) -> Recipe {
  (@cards + book.recipes).first_where(it => it.dish.id == id) else panic("there's no such dish")
}

fn Model.count_new(self, id: Str) -> Int {
  shown = @suppers.filter(it => it.outcome == :well).flat_map(it => it.skills)
  @recipe(id).dish.skills.count(skill => not shown.has(skill))
}

fn Model.has(self, id: Str) -> Bool { @plan.any(it => it.id == id) }

fn Model.top_up(edit self, count: Int, order: [Text]) {
  while @plan.size < count {
    var left = order.filter(id => not @has(id) and not @turned_down.has(id))
    if @plan.last() is some(last) and @count_new(last.id) > 0 { left.sort_by(id => @count_new(id)) }

    @plan.push(ModelDish { id: left.first() else return, day: @today })
  }
}

fn Model.rows_of(self, id: Str) -> List<Text> {
  lines = @recipe(id).ingredients
  if @cards.any(it => it.dish.id == id) { return lines.map(line => "{id}: {line}") }
  lines.flat_map(line => ingredients.things_in(line)).map(it => Text(it.0.label))
}

fn Model.shown_needs(self) -> List<ModelNeed> { @needs.filter(it => @count_new(it.dish_id) <= 1) }

fn Model.catch_up(edit self) {
  var needs = List<ModelNeed>()
  for dish in copy @plan {
    for row in @rows_of(dish.id) {
      @needs_so_far += 1
      fresh = ModelNeed { number: @needs_so_far, dish_id: dish.id, row }
      needs.push(@needs.first_where(it => it.dish_id == dish.id and it.row == row) else fresh)
    }
  }

  @needs = needs
  shown = @shown_needs()
  @ticks.retain((row, covered) => shown.all(it => it.row != row or covered.has(it.number)))
}

fn name_of(row: Row) -> Text {
  match row.item {
    :thing(thing) => thing.label
    :line(line) => "{line.card_id}: {line.words}"
  }
}

type Step =
  | plan
  | swap
  | take_off
  | cook
  | remove_supper
  | save_card
  | remove_card
  | bring_in
  | sleep
  | tap
  | not_for_me

const usual_dishes: List<Text> = [
  "boiled-eggs", "buttered-spaghetti", "fried-egg", "baked-potato", "ham-and-mash", "omelet",
]

fn take_step(edit diary: Diary, edit model: Model, step: Step, number: Int, seed: Int) {
  var rng = random.new(seed)
  today = february(model.today)
  known = usual_dishes + model.cards.map(it => it.dish.id)
  dish = model.recipe(known[rng.below(known.size)]).dish
  at = rng.below(max(model.plan.size, 1))
  day = model.today - rng.below(2)
  outcome = if rng.below(3) > 0 { supper.Outcome.well } else { :badly }
  cooked = Supper { ..made(day, dish, outcome: outcome), id: "{number}" }
  card_id = ["pie", "tart"][rng.below(2)]

  match step {
    :plan => {
      dishes = diary.recipes().map(it => it.dish)
      order = suggest.suggest(dishes, diary.suppers, today).map(it => it.dish.id)
      count = 2 + rng.below(6)
      diary.plan_suppers(count, order, today)
      model.top_up(count, order)
    }
    :swap => if at < model.plan.size {
      diary.swap(model.plan[at].id, dish.id, today)
      if not model.has(dish.id)
          and model.count_new(dish.id) <= 1
          and not model.turned_down.has(dish.id) {
        model.plan[at] = ModelDish { id: dish.id, day: model.today }
      }
    }
    :take_off => if at < model.plan.size { diary.take_off(model.plan.remove(at).id) }
    :cook => {
      diary.write(cooked, today)
      model.suppers.push(cooked)
      model.plan.retain(it => not (it.id == dish.id and day >= it.day))
    }
    :remove_supper => if model.suppers.pop() is some(last) { diary.remove_supper(last.id) }
    :save_card => {
      skills = [Skill.boiling].list() + [Skill.frying, :oven].filter(_ => rng.below(2) == 0)
      var lines: List<Text> = ["Butter", "2 eggs", "3 eggs"]
      rng.shuffle(edit lines)
      card = Recipe { dish: dish_of(card_id, skills), ingredients: lines[..rng.below(4)] }
      diary.save_card(card)
      model.cards = model.cards.filter(it => it.dish.id != card_id) + [card]
    }
    :remove_card => {
      diary.remove_card(card_id)
      model.cards.retain(it => it.dish.id != card_id)
      model.plan.retain(it => it.id != card_id)
    }
    :bring_in => {
      var other = Diary()
      other.write(cooked, today)
      other.plan_suppers(7, usual_dishes, today)
      for row in list_for(other).flat_map(it => it.rows) { other.tick(row.needs) }
      _ = diary.bring_in(other, today)
      model.suppers.push(cooked)
    }
    :not_for_me => if model.turned_down.add(dish.id) {
      diary.turn_down(dish.id)
    } else {
      _ = model.turned_down.swap_remove(dish.id)
      diary.offer_again(dish.id)
    }
    :sleep => model.today = min(model.today + 1, 28)
    :tap => for row in list_for(diary).flat_map(it => it.rows).filter(_ => rng.below(3) == 0) {
      if row.is_ticked { diary.untick(row.item) } else { diary.tick(row.needs) }
      name = name_of(row)
      if row.is_ticked {
        _ = model.ticks.swap_remove(name)
      } else {
        model.ticks[name] = model.shown_needs().filter(it => it.row == name).map(it => it.number)
      }
    }
  }

  // kitchen.stet does this after each change.
  diary.clear_spent_ticks()
  model.catch_up()
}

test "whatever he does, the plan, the list and the ticks agree with the model" {
  var rng = random.new(each(0..40)), diary = Diary(), model = Model {}
  for number in 0..80 {
    take_step(edit diary, edit model, Step.all[rng.below(Step.all.size)], number, rng.below(99999))
    expect place.places(diary, february(model.today)).map(it => (it.recipe.dish.id, it.is_waiting))
      == model.plan.map(it => (it.id, model.count_new(it.id) > 1))

    rows = list_for(diary).flat_map(it => it.rows)
    expect Set.of(rows.map(row => name_of(row))).size == rows.size
    listed = rows.flat_map(row => row.needs.map(it => (name_of(row), it.dish_id, row.is_ticked)))
    expect listed.sorted()
      == model.shown_needs().map(it => (it.row, it.dish_id, model.ticks.has(it.row))).sorted()
  }
}

test "every group of things is alphabetical, whatever the case of its letters" (aisle: Aisle) {
  expect items_in(aisle, Thing.all.reversed()).map(item => item.label().lower_ascii()).is_sorted()
}
