// Writing down a supper, or correcting one.
import icons { Icon }
import page
import router
import time { Date }
import unicode
import widgets/toasts
import ../parts/dish_picker { DishPicker }
import ../rules/dish { Dish }
import ../rules/forms { Checked, SupperDraft, check_supper }
import ../rules/skill { Skill }
import ../rules/supper { Outcome, Supper }
import ../state/calendar
import ../state/kitchen
import ../state/store
import ./frame { Frame, NotFound }

view NewSupper(made: Text = "") at "/supper" in Frame {
  <title>"Write down a supper"</title>
  <h1 class="form-width">"Write down a supper"</h1>
  <SupperForm
    first_pick={kitchen.recipe_for(made)?.dish.id else ""}
    likely={kitchen.suggestions.first_items(3).map(suggestion => suggestion.dish)}
    dishes={kitchen.dishes}
    back="/"
  />
}

view ChangeSupper(id: Text) at "/diary/{id}" in Frame {
  if kitchen.suppers.first_where(it => it.id == id) is some(written) {
    // The dish is offered as it was that evening, since its card may have changed or gone.
    as_made = Dish { id: written.dish_id, name: written.dish_name, skills: written.skills }

    <title>"Change a supper"</title>
    <h1 class="form-width">"Change a supper"</h1>
    <SupperForm
      key={written.id}
      original={written}
      first_pick={as_made.id}
      likely={[as_made]}
      dishes={kitchen.dishes.filter(it => it.id != as_made.id) + [as_made]}
      back="/diary"
    />
  } else {
    <NotFound/>
  }
}

view SupperForm(
  original: Supper? = none,
  first_pick: Text,
  likely: List<Dish>,
  dishes: List<Dish>,
  back: Href,
) {
  // `original` follows what's saved, which another tab may change.
  var opened = original

  // The id is fixed when the form opens, so that saving twice can't make two suppers.
  var id = original?.id else page.uuid()
  var dish_id = first_pick
  var outcome = original?.outcome
  var blamed = original?.trouble
  var note = original?.note else ""
  var day: Date? = original?.day else calendar.today
  var has_tried_saving = false
  var is_changed = false

  live picked = dishes.first_where(it => it.id == @dish_id)
  live suspects = if @outcome is some(:so_so | :badly) { @picked?.skills else [] } else { [] }

  // He may have blamed a skill, and then changed the dish or how it went.
  live trouble = @suspects.first_where(suspect => suspect == @blamed)

  live draft = SupperDraft {
    id: @id,
    dish: @picked,
    outcome: @outcome,
    trouble: @trouble,
    note: unicode.trim(@note),
    day: @day,
  }

  task keep_his_words {
    run while @is_changed
    await router.ask_before_leaving("Leave without saving this supper?")
  }

  fn check() -> Checked<Supper> {
    check_supper(@draft, @opened, kitchen.current, calendar.today)
  }

  fn save() {
    // The check goes by the saved supper, which another tab may have changed while this one slept.
    store.catch_up()
    @has_tried_saving = true
    :ready(supper) = check() else return Window.scroll_into_view("problem")
    kitchen.write(@opened, supper) catch _ { panic("the form has checked the supper") }
    if not store.has_save_failed { toasts.show("It's in the diary.", kind: :success) }
    router.replace(back)
  }

  <form class="sheet form-width" novalidate on.input={@is_changed = true} on.submit={save()}>
    <DishPicker picked_id={edit @dish_id} likely={likely} all={dishes}/>
    <OutcomePicker outcome={edit @outcome}/>
    if not @suspects.is_empty() {
      <TroublePicker suspects={@suspects} trouble={@trouble} on.pick={@blamed = value}/>
    }
    <label>
      <span class="asks">"A note for next time"</span>
      <textarea
        rows="3"
        placeholder="For example: start the potatoes first"
        value={edit @note}
      ></textarea>
    </label>
    <label>
      <span class="asks">"Which day was it?"</span>
      <input type="date" max="{calendar.today}" value={edit @day}/>
    </label>
    if @has_tried_saving and check() is :problem(problem) {
      <p class="alert danger" id="problem" role="alert">{problem}</p>
    }
    <footer>
      <a class="button" href={back}>"Cancel"</a>
      <button class="primary">"Save in the diary"</button>
    </footer>
  </form>
}

view OutcomePicker(edit outcome: Outcome?) {
  <fieldset class="question">
    <legend>"How did it go?"</legend>
    <div class="options">
      for option in Outcome.all {
        <label class="option">
          <input
            type="radio"
            name="outcome"
            checked={@outcome == option}
            on.change={@outcome = option}
          />
          match option {
            :well => <Icon name={icons.smile}/>
            :so_so => <Icon name={icons.meh}/>
            :badly => <Icon name={icons.frown}/>
          }
          {option.label}
        </label>
      }
    </div>
  </fieldset>
}

view TroublePicker(suspects: [Skill], trouble: Skill?, on.pick: Skill?) {
  <fieldset class="question">
    <legend>"Was one part the trouble?"</legend>
    <div class="options">
      for suspect in suspects {
        <label class="option">
          <input
            type="radio"
            name="trouble"
            checked={trouble == suspect}
            on.change={on.pick(suspect)}
          />
          {suspect.label}
        </label>
      }
      <label class="option">
        <input type="radio" name="trouble" checked={trouble is none} on.change={on.pick(none)}/>
        "I couldn't say"
      </label>
    </div>
  </fieldset>
}
