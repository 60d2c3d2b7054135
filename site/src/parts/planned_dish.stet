// One dish on the plan.
import locale
import ../pictures/dish_picture { DishPicture }
import ../rules/place { Place }
import ../rules/skill { Skill }
import ../state/kitchen
import ./note_slip { NoteSlip }

pub view PlannedDish(place: Place) {
  dish = place.recipe.dish

  <li class="sheet planned" class.is-waiting={place.is_waiting}>
    <DishPicture picture={place.recipe.picture}/>
    <div class="stack words">
      <h3><a href="/dishes/{dish.id}">{dish.name}</a></h3>
      if not place.recipe.takes.is_empty() { <p class="muted takes">{place.recipe.takes}</p> }
      <p class="news">{whats_new(place.new_skills)}</p>
    </div>
    if place.is_waiting {
      <p class="waiting">
        <strong>"Not yet"</strong>
        ". It's off Today and the list until it's within reach again."
      </p>
    }
    <NoteSlip noted={place.last_noted}/>
    <div class="row actions">
      <button aria-label="Take off {dish.name}" on.click={kitchen.take_off(dish.id)}>
        "Take off"
      </button>
    </div>
  </li>
}

fn whats_new(skills: [Skill]) -> Text {
  match skills {
    [] => "Nothing new to learn."
    [skill] => "One new skill: {skill.phrase}."
    else => "New skills: {locale.list(skills.map(skill => Text(skill.phrase)))}."
  }
}
