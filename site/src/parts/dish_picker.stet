// Asks which dish he made. The likeliest are a tap away, and the rest are in a list.
import ../pictures/dish_picture { DishPicture }
import ../rules/dish { Dish }
import ../state/kitchen

// `picked_id` is empty until he picks.
pub view DishPicker(edit picked_id: Text, likely: [Dish], all: [Dish]) {
  <fieldset class="question">
    <legend>"What did you make?"</legend>
    <div class="options">
      for option in likely {
        <label class="option">
          <input
            type="radio"
            name="dish"
            checked={@picked_id == option.id}
            on.change={@picked_id = option.id}
          />
          <DishPicture picture={kitchen.picture_for(option.id)}/>
          {option.name}
        </label>
      }
    </div>
    <label>
      "Or pick from all the dishes"
      <select value={edit @picked_id}>
        <option value="">"Choose a dish…"</option>
        for option in all.sorted_by(it => it.name.lower_ascii()) {
          <option value={option.id}>{option.name}</option>
        }
      </select>
    </label>
    <small>"If it isn't there, "<a href="/dishes/new">"add a card for it"</a>" first."</small>
  </fieldset>
}
