// The one shopping list for the plan.
import icons { Icon }
import ../rules/need { Need }
import ../rules/shopping { Group, Row }
import ../state/kitchen

pub view ShoppingList() {
  <div class="sheet stack shopping" id="shopping" tabindex="-1">
    <div class="row heading">
      <h2>"Shopping list"</h2>
      <button class="actions" on.click={Window.print()}>
        <Icon name={icons.printer}/>"Print the list"
      </button>
    </div>
    if kitchen.shopping_list.is_empty() {
      <p class="muted">"There's nothing to buy until a planned dish is within reach."</p>
    } else if kitchen.shopping_list.all(group => group.is_ticked()) {
      <p class="all-ticked">"Everything is ticked."</p>
    }
    for group in kitchen.shopping_list key group.heading { <ListGroup group={group}/> }
  </div>
}

view ListGroup(group: Group) {
  <div class="group" class.is-ticked={group.is_ticked()}>
    <h3>
      match group.heading {
        :aisle(aisle) => "{aisle.label}"
        :card(dish) => "{dish.name}"
      }
    </h3>
    if group.rows.is_empty() { <p>"No ingredients are written down. Look at the card."</p> }
    <ul>
      for row in group.rows key row.item { <ListRow row={row}/> }
    </ul>
  </div>
}

view ListRow(row: Row) {
  <li class.is-ticked={row.is_ticked}>
    <label>
      <input type="checkbox" checked={row.is_ticked} on.change={kitchen.set_ticked(row, checked)}/>
      <span class="item">
        <strong>{row.item.label()}</strong>
        if row.item is :thing(_) {
          for need in row.needs key need.dish_id { <DishInNeed need={need}/> }
        }
      </span>
    </label>
  </li>
}

view DishInNeed(need: Need) {
  <small>
    {kitchen.recipe_for(need.dish_id)?.dish.name else ""}
    if not need.amount.is_empty() { " "<span class="amount">"({need.amount})"</span> }
  </small>
}
