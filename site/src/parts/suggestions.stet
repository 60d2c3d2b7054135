// The dish that's suggested next, and a couple of others to choose in its place.
import icons { Icon }
import ../book/advice
import ../pictures/dish_picture { DishPicture }
import ../rules/suggest { Suggestion }
import ../state/calendar
import ../state/kitchen
import ./note_slip { NoteSlip }
import ./spread { Spread }

const others_offered = 2

pub view Suggestions() {
  best = kitchen.suggestions.first() else return

  <BestSuggestion suggestion={best}/>
  if kitchen.suggestions.size == 1 { return }

  <h2>"Or, if you'd rather"</h2>
  <ul class="others">
    for other in kitchen.suggestions[1..].first_items(others_offered) key other.dish.id {
      <OtherSuggestion suggestion={other}/>
    }
  </ul>
}

view BestSuggestion(suggestion: Suggestion) {
  id = suggestion.dish.id

  <Spread class="best" id="best" tabindex="-1" picture={kitchen.picture_for(id)}>
    <div>
      <p class="eyebrow">
        if kitchen.next_day == calendar.today { "For tonight" } else { "For tomorrow" }
      </p>
      <h2 id="best-name">{suggestion.dish.name}</h2>
      <p class="muted">{kitchen.recipe_for(id)?.takes else ""}</p>
      <PlanMark suggestion={suggestion}/>
    </div>
    <p class="reason">{explain(suggestion)}</p>
    if suggestion.new_skill is some(skill) {
      <p class="lesson">
        <strong>"One new skill: {skill.phrase}."</strong>" {advice.tip(skill)}"
      </p>
    }
    <NoteSlip noted={suggestion.last_noted}/>
    <div class="row">
      <a class="button" href="/dishes/{id}"><Icon name={icons.book_open}/>"Show me the recipe"</a>
    </div>
  </Spread>
}

view OtherSuggestion(suggestion: Suggestion) {
  <li class="sheet other">
    <DishPicture picture={kitchen.picture_for(suggestion.dish.id)}/>
    <div class="stack">
      <h3>{suggestion.dish.name}</h3>
      <PlanMark suggestion={suggestion}/>
      <p class="muted">
        if suggestion.reason == :on_the_path { "Next on your path. " }
        if suggestion.new_skill is some(skill) {
          "One new skill: {skill.phrase}."
        } else {
          {explain(suggestion)}
        }
      </p>
      <NoteSlip noted={suggestion.last_noted}/>
      <button
        aria-label="Make this instead: {suggestion.dish.name}"
        on.click={choose(suggestion.dish.id)}
      >
        "Make this instead"
      </button>
    </div>
  </li>
}

view PlanMark(suggestion: Suggestion) {
  if suggestion.is_planned { <span class="badge primary on-plan">"On your plan"</span> }
}

action choose(dish_id: Text) {
  kitchen.choose(dish_id)
  Window.focus("best")
  Window.scroll_into_view("best")

  // On a phone there may be no room for all of it, and the name matters most.
  Window.scroll_into_view("best-name")
}

fn explain(suggestion: Suggestion) -> Text {
  if suggestion.is_last_resort() {
    return "You said this one isn't for you, but you've said so of every dish that's within reach."
  }

  match suggestion.reason {
    :comfort => "Every cook has an off night. Here's one that went well the last time you made it."
    :practice(skill) => "{skill.label} has been tricky lately. This is a chance to practice it, with nothing new to learn."
    :missed => "This is the one you've been working toward. You're ready to try it."
    :on_the_path => "This is your next step toward the dish you miss."
    :new_skill if kitchen.suppers.is_empty() => "A good place to start."
    :new_skill => "This is just one step further."
    :firm_up(skill) => "Nothing new to learn. Another good day will help {skill.phrase} take hold."
    :new_dish => "A new dish, made with skills you can depend on."
    :again => "You've made this before, and you can depend on every skill in it."
  }
}
