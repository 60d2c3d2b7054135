// The path in brief, for the first screen.
import locale
import ../pictures/dish_picture { DishPicture }
import ../state/kitchen

pub view PathGlance() {
  <aside class="sheet row glance">
    if kitchen.goal is some(goal) {
      <div class="stack words">
        <span class="eyebrow">"The dish you miss"</span>
        <h2>{goal.name}</h2>
        <HowFar/>
        <a href="/path">"See the path"</a>
      </div>
      <div class="row plates">
        for stop in kitchen.stops if stop.dish.id != goal.id key stop.dish.id {
          <DishPicture picture={kitchen.picture_for(stop.dish.id)}/>
        }
        <span class="goal"><DishPicture picture={kitchen.picture_for(goal.id)}/></span>
      </div>
    } else {
      <div class="stack words">
        <h2>"Is there a dish you miss?"</h2>
        <p>"However hard it looks, there's a path of easier dishes that leads to it."</p>
      </div>
      <a class="button" href="/path">"Choose a dish"</a>
    }
  </aside>
}

pub view HowFar() {
  <p class="how-far">
    if kitchen.arrived_on is some(day) {
      "You made it yourself on {locale.date(day, :long)}, and it went well. It's back on your table."
    } else if kitchen.stops.size > 1 {
      "{(kitchen.stops.size - 1).with_noun("easier dish", "easier dishes")} to go, and then you'll be ready to try it."
    } else {
      "You're ready to try it."
    }
  </p>
}
