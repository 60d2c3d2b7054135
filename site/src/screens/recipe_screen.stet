// One recipe, to cook from.
import router
import widgets/dialog
import ../book/advice
import ../parts/card_photo { CardPhoto }
import ../parts/entries { Entries }
import ../parts/note_slip { NoteSlip }
import ../parts/skill_tags { SkillTags }
import ../parts/spread { Spread }
import ../rules/dish { Dish }
import ../rules/history
import ../rules/recipe { Recipe }
import ../state/calendar
import ../state/kitchen
import ./frame { Frame, NotFound }

view RecipeScreen(id: Text) at "/dishes/{id}" in Frame {
  if kitchen.recipe_for(id) is some(found) {
    <title>{found.dish.name}</title>
    <Introduction recipe={found}/>
    <Instructions recipe={found}/>
    if kitchen.card_for(id) is not none { <CardActions card={found.dish}/> }
    <RecentTries dish_id={id}/>
  } else {
    <NotFound/>
  }
}

view Introduction(recipe: Recipe) {
  id = recipe.dish.id
  is_turned_down = kitchen.is_turned_down(id)

  <Spread picture={recipe.picture}>
    <div>
      if not recipe.author.is_empty() {
        <p class="eyebrow">"From the kitchen of {recipe.author}"</p>
      }
      <h1>{recipe.dish.name}</h1>
      <p class="muted">{recipe.takes}</p>
    </div>
    <SkillTags skills={recipe.dish.skills}/>
    <NoteSlip noted={kitchen.last_noted(id)}/>
    <div class="row actions">
      <a class="button primary" href="/supper?made={id}">"I made this"</a>
      if not is_turned_down
          and kitchen.suggestions.find_where(it => it.dish.id == id) is some(place)
          and place > 0 {
        <button
          on.click={
            kitchen.choose(id)
            router.push("/")
          }
        >
          "Make this next"
        </button>
      }
      if kitchen.goal?.id == id {
        <a class="button" href="/path">"See the path to it"</a>
      } else if history.first_went_well(kitchen.suppers, id) is none {
        <button
          on.click={
            kitchen.miss(Text(id))
            router.push("/path")
          }
        >
          "I miss this one"
        </button>
      }
      if kitchen.goal?.id != id {
        <button
          on.click={if is_turned_down { kitchen.offer_again(id) } else { kitchen.turn_down(id) }}
        >
          if is_turned_down { "Offer it again" } else { "Not for me" }
        </button>
      }
    </div>
  </Spread>
}

view Instructions(recipe: Recipe) {
  <div class="instructions">
    if not recipe.ingredients.is_empty() {
      <div class="sheet">
        <h2>"You'll need"</h2>
        <ul class="ingredients">
          for i, line in recipe.ingredients key i { <li>{line}</li> }
        </ul>
      </div>
    }
    if not recipe.method.is_empty() {
      <div class="sheet method">
        <h2>"What to do"</h2>
        <ol>
          for i, line in recipe.method key i { <li>{line}</li> }
        </ol>
      </div>
    }
  </div>
  <div class="stack">
    for skill in recipe.dish.new_skills(kitchen.shown) {
      <p class="lesson"><strong>"{skill.label}."</strong>" {advice.tip(skill)}"</p>
    }
  </div>
}

view RecentTries(dish_id: Str) {
  live tries = history.newest_first(kitchen.suppers.filter(supper => supper.dish_id == dish_id))

  if @tries.is_empty() { return }

  <p class="eyebrow recent">"When you last made it"</p>
  <Entries suppers={@tries.first_items(5)}/>
}

view CardActions(card: Dish) {
  if not kitchen.is_sample { <CardPhoto key={card.id} card_id={card.id}/> }
  <div class="row actions">
    <a class="button" href="/dishes/{card.id}/change">"Change this card"</a>
    <button class="ghost" on.click={ask_to_remove(card)}>"Remove this card"</button>
  </div>
}

action ask_to_remove(card: Dish) {
  skip if running

  is_sure = await dialog.confirm(
    "Remove the card for {card.name}?",
    detail: "Any photo of it will go too. The suppers that you made from it will stay in the diary, and still count.",
    accept: "Remove it",
    decline: "Keep it",
    is_destructive: true,
  )
  if not is_sure { return }
  kitchen.remove_card(card.id)
  router.replace("/dishes")

  // A photo that can't be removed is never shown again, and only takes up room.
  _ = await card_photo.remove_photo(card.id)
}
