// The dish that he misses, and the easier dishes that lead to it.
import icons { Icon }
import locale
import router
import ../book/book
import ../parts/note_slip { NoteSlip }
import ../parts/path_glance { HowFar }
import ../parts/skill_tags { SkillTags }
import ../parts/spread { Spread }
import ../pictures/dish_picture { DishPicture }
import ../rules/dish { Dish }
import ../rules/history
import ../rules/path
import ../state/calendar
import ../state/kitchen
import ./frame { Frame }

view PathScreen() at "/path" in Frame {
  <title>"A dish you miss"</title>
  if kitchen.goal is some(goal) {
    <Goal goal={goal}/>
    <ol class="trail">
      for milestone in history.milestones(kitchen.suppers, goal.skills) key milestone.supper.id {
        <StepTaken milestone={milestone}/>
      }
      for i, stop in kitchen.stops key stop.dish.id { <StepAhead stop={stop} is_next={i == 0}/> }
    </ol>
  } else {
    <GoalChooser/>
  }
}

view ChangeGoal() at "/path/choose" in Frame {
  <title>"A dish you miss"</title>
  <GoalChooser/>
}

view GoalChooser() {
  // His own cards come first, and then the book from its biggest dishes down.
  live recipes = (kitchen.cards + book.recipes.reversed()).filter(
    it => history.first_went_well(kitchen.suppers, it.dish.id) is none
  )

  fn pick(dish_id: Text?) {
    kitchen.miss(dish_id)
    router.replace("/path")
    Window.scroll("html", 0, 0)
  }

  <header>
    <hgroup>
      <h1>"Is there a dish you miss?"</h1>
      <p>"Pick one, and the diary will lay out easier dishes that lead up to it."</p>
    </hgroup>
    <div class="row">
      <a class="button" href="/dishes/new">"Add a recipe card"</a>
      if kitchen.goal is not none { <button on.click={pick(none)}>"None for now"</button> }
    </div>
  </header>
  if @recipes.is_empty() {
    <p class="empty">"You've made every dish here, and made it well."</p>
  }
  <ul class="tiles">
    for it in @recipes key it.dish.id {
      <li>
        <button class="plain tile" on.click={pick(it.dish.id)}>
          <DishPicture picture={it.picture}/>
          <strong>{it.dish.name}</strong>
        </button>
      </li>
    }
  </ul>
}

view Goal(goal: Dish) {
  <Spread picture={kitchen.picture_for(goal.id)}>
    <div>
      <p class="eyebrow">"The dish you miss"</p>
      <h1>{goal.name}</h1>
    </div>
    <HowFar/>
    <SkillTags skills={goal.skills}/>
    <div class="row actions"><a class="button" href="/path/choose">"Choose another dish"</a></div>
  </Spread>
}

view StepTaken(milestone: history.Milestone) {
  supper = milestone.supper
  skills = locale.list(milestone.skills.map(skill => Text(skill.phrase)))

  <li class="taken">
    <span class="tick"><Icon name={icons.check}/></span>
    <div>
      <h2>{supper.dish_name}</h2>
      <p>"Your first success at {skills}, on {locale.date(supper.day)}."</p>
    </div>
  </li>
}

view StepAhead(stop: path.Stop, is_next: Bool) {
  <li class="ahead" class.is-next={is_next}>
    <DishPicture picture={kitchen.picture_for(stop.dish.id)}/>
    <div class="stack">
      if is_next { <span class="eyebrow">"Next"</span> }
      <h2><a href="/dishes/{stop.dish.id}">{stop.dish.name}</a></h2>
      <p>
        if stop.new_skill is some(skill) {
          "Adds one skill: {skill.phrase}."
        } else {
          "Nothing new to learn."
        }
      </p>
      if kitchen.is_turned_down(stop.dish.id) {
        <p class="last-resort">
          "You said this one isn't for you, but the other dishes can't get you there."
        </p>
      }
      <NoteSlip noted={kitchen.last_noted(stop.dish.id)}/>
    </div>
  </li>
}
