// The plan for his next few suppers, and the shopping for them.
import ../parts/planned_dish { PlannedDish }
import ../parts/shopping_list { ShoppingList }
import ../rules/plan { SupperCount, fewest_suppers, most_suppers }
import ../state/kitchen
import ./frame { Frame }

view Week() at "/week" in Frame {
  <title>"Your week"</title>
  <header>
    <hgroup>
      <h1>"Your week"</h1>
      <p>"Plan a few suppers, and shop once. Make them on whichever nights you like."</p>
    </hgroup>
    if not kitchen.places.is_empty() {
      <a class="button to-list" href="#shopping">"Go to the shopping list"</a>
    }
  </header>
  <Planner/>
  if kitchen.places.is_empty() {
    <p class="sheet empty">"Nothing is planned yet."</p>
  } else {
    <div class="week">
      <div class="stack" tabindex="-1">
        <h2>"The plan"</h2>
        <ol class="stack plan">
          for place in kitchen.places key place.recipe.dish.id { <PlannedDish place={place}/> }
        </ol>
      </div>
      <ShoppingList/>
    </div>
  }
}

view Planner() {
  var count: SupperCount = 4

  // What he's told is about the plan as his last press left it, and goes when that changes.
  var report = ""
  var reported_on = kitchen.current.plan

  fn top_up() {
    had = kitchen.current.plan.size
    kitchen.plan_suppers(@count)
    @reported_on = kitchen.current.plan
    @report = if had >= @count {
      "You already have {had} suppers planned."
    } else if @reported_on.size < @count {
      "There are no more dishes within reach yet."
    } else {
      ""
    }
  }

  <form class="planner" on.submit={top_up()}>
    <label>
      "How many suppers?"
      <select value={edit @count}>
        for option in fewest_suppers..=most_suppers { <option value="{option}">"{option}"</option> }
      </select>
    </label>
    <button class="primary">"Plan my suppers"</button>
    <p class="report" role="status">
      if @reported_on == kitchen.current.plan { {@report} }
    </p>
  </form>
}
