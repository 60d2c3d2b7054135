// Copying out a recipe card, or correcting one.
import page
import router
import unicode
import ../book/advice
import ../book/book
import ../pictures/dish_picture { DishPicture }
import ../rules/clues
import ../rules/dish { Dish }
import ../rules/forms { Checked, check_card }
import ../rules/recipe { Picture, Recipe }
import ../rules/skill { Skill }
import ../state/kitchen
import ./frame { Frame, NotFound }

view NewCard() at "/dishes/new" in Frame {
  // The cards are likely all to be hers, so he needn't type her name each time.
  var blank = Recipe {
    dish: Dish { id: page.uuid(), name: "", skills: [] },
    author: kitchen.cards.last()?.author else "",
  }

  <title>"Add a recipe card"</title>
  <h1 class="form-width">"Add a recipe card"</h1>
  <CardForm key={@blank.dish.id} original={@blank} back="/dishes"/>
}

view ChangeCard(id: Text) at "/dishes/{id}/change" in Frame {
  if kitchen.card_for(id) is some(card) {
    <title>"Change a recipe card"</title>
    <h1 class="form-width">"Change a recipe card"</h1>
    <CardForm key={id} original={card} back="/dishes/{id}"/>
  } else {
    <NotFound/>
  }
}

view CardForm(original: Recipe, back: Href) {
  // `original` follows what's saved, which another tab may change.
  var opened = original
  var name = original.dish.name
  var author = original.author
  var takes = original.takes
  var ingredients = original.ingredients.join("\n")
  var method = original.method.join("\n")
  var picture = original.picture
  var has_tried_saving = false
  var is_changed = false

  // A skill is guessed from the method until he ticks or clears it. On a card that has been saved,
  // he has settled them all.
  var settled = if original.dish.skills.is_empty() {
    Map<Skill, Bool>()
  } else {
    Map.of(Skill.all, it => (it, original.dish.skills.has(it)))
  }

  live spotted = clues.spot_skills(@method)
  live skills = Skill.all.filter(it => @settled.get(it) else @spotted.has(it))
  live draft = Recipe {
    dish: Dish { id: original.dish.id, name: unicode.trim(@name), skills: @skills },
    picture: @picture,
    takes: unicode.trim(@takes),
    author: unicode.trim(@author),
    ingredients: written_lines(@ingredients),
    method: written_lines(@method),
  }

  task keep_his_words {
    run while @is_changed
    await router.ask_before_leaving("Leave without saving this card?")
  }

  fn check() -> Checked<Recipe> { check_card(@draft, kitchen.dishes) }

  fn save() {
    @has_tried_saving = true
    :ready(card) = check() else return Window.scroll_into_view("problem")
    kitchen.save_card(@opened, card) catch _ { panic("the form has checked the card") }
    router.replace("/dishes/{original.dish.id}")
  }

  <form class="sheet form-width" on.input={@is_changed = true} on.submit={save()}>
    <p class="muted">
      "A name and its skills are enough. Once it's saved, you can add a photo of the card."
    </p>
    <label>
      <span class="asks">"What's the dish called?"</span><input type="text" value={edit @name}/>
    </label>
    <div class="columns">
      <label>"Whose recipe is it?"<input type="text" value={edit @author}/></label>
      <label>"How long does it take?"<input type="text" value={edit @takes}/></label>
    </div>
    <label>
      <span class="asks">"What goes in it?"</span>
      <textarea rows="4" placeholder="One thing on each line" value={edit @ingredients}></textarea>
    </label>
    <label>
      <span class="asks">"What does the card say to do?"</span>
      <textarea rows="5" placeholder="One step on each line" value={edit @method}></textarea>
    </label>
    <SkillPicker skills={@skills} on.toggle={@settled[value] = not @skills.has(value)}/>
    <PicturePicker picture={edit @picture}/>
    if @has_tried_saving and check() is :problem(problem) {
      <p class="alert danger" id="problem" role="alert">{problem}</p>
    }
    <footer>
      <a class="button" href={back}>"Cancel"</a>
      <button class="primary">"Save the card"</button>
    </footer>
  </form>
}

fn written_lines(text: Str) -> List<Text> {
  text.lines().map(line => Text(unicode.trim(line))).filter(line => not line.is_empty())
}

view SkillPicker(skills: [Skill], on.toggle: Skill) {
  <fieldset class="question">
    <legend>"Which skills does it take?"</legend>
    <p class="muted">
      "On a new card, some are ticked for you as you type the steps. Change any that are wrong."
    </p>
    <div class="options">
      for it in Skill.all {
        <label class="option">
          <input
            type="checkbox"
            aria-label={it.label}
            checked={skills.has(it)}
            on.change={on.toggle(it)}
          />
          <span>{it.label}<br/><small class="muted">{advice.meaning(it)}</small></span>
        </label>
      }
    </div>
  </fieldset>
}

view PicturePicker(edit picture: Picture) {
  <fieldset class="question">
    <legend>"Which picture is most like it?"</legend>
    <div class="pictures">
      for option in Picture.all {
        name = book.recipes.first_where(it => it.picture == option)?.dish.name else "A recipe card"

        <label class="option" title={name}>
          <input
            type="radio"
            name="picture"
            aria-label={name}
            checked={@picture == option}
            on.change={@picture = option}
          />
          <DishPicture picture={option}/>
        </label>
      }
    </div>
  </fieldset>
}
