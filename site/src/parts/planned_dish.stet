// One dish on the plan, and the others that he could put in its place.
import locale
import widgets/dialog
import ../pictures/dish_picture { DishPicture }
import ../rules/dish { Dish }
import ../rules/place { Place }
import ../rules/skill { Skill }
import ../state/kitchen
import ./note_slip { NoteSlip }

pub view PlannedDish(place: Place) {
  var is_swapping = false

  dish = place.recipe.dish

  <li class="sheet planned" class.is-waiting={place.is_waiting}>
    <DishPicture picture={place.recipe.picture}/>
    <div class="stack words">
      <h3><a href="/dishes/{dish.id}">{dish.name}</a></h3>
      if not place.recipe.takes.is_empty() { <p class="muted takes">{place.recipe.takes}</p> }
      <p class="news">{whats_new(place.new_skills)}</p>
    </div>
    if place.is_waiting {
      <p class="waiting">
        <strong>"Not yet"</strong>
        ". It's off Today and the list until it's within reach again."
      </p>
    }
    <NoteSlip noted={place.last_noted}/>
    <div class="row actions">
      <button aria-label="Swap {dish.name}" on.click={@is_swapping = true}>"Swap"</button>
      <button aria-label="Take off {dish.name}" on.click={kitchen.take_off(dish.id)}>
        "Take off"
      </button>
    </div>
    if @is_swapping {
      <SwapDialog planned={dish} on.close={@is_swapping = false}/>
    }
  </li>
}

view SwapDialog(planned: Dish, on.close) {
  live others = kitchen.suggestions.filter(it => it.can_be_planned())

  fn swap_for(dish_id: Str) {
    on.close()
    kitchen.swap(planned.id, dish_id)
  }

  <dialog.Dialog aria-label="Swap {planned.name} for another dish" on.close={on.close()}>
    <div class="swap-heading">
      <h2>"In place of {planned.name}"</h2>
      <button on.click={on.close()}>"Cancel"</button>
    </div>
    if @others.is_empty() { <p>"There are no more dishes within reach yet."</p> }
    <ul class="stack swaps">
      for other in @others key other.dish.id {
        <li>
          <button
            class="plain option"
            aria-label="Swap for {other.dish.name}"
            on.click={swap_for(other.dish.id)}
          >
            <DishPicture picture={kitchen.picture_for(other.dish.id)}/>
            <span>
              <strong>{other.dish.name}</strong>
              <small class="muted">{whats_new(other.dish.new_skills(kitchen.shown))}</small>
            </span>
          </button>
          <NoteSlip noted={other.last_noted}/>
        </li>
      }
    </ul>
  </dialog.Dialog>
}

fn whats_new(skills: [Skill]) -> Text {
  match skills {
    [] => "Nothing new to learn."
    [skill] => "One new skill: {skill.phrase}."
    else => "New skills: {locale.list(skills.map(skill => Text(skill.phrase)))}."
  }
}
