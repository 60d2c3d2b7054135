import ../pictures/dish_picture { DishPicture }
import ../rules/recipe { Picture }

// A dish on a tablecloth, with words beside it.
pub view Spread(picture: Picture, children: view(), ...div) {
  <div class="sheet spread" ...>
    <div class="tablecloth"><DishPicture picture={picture}/></div>
    <div class="stack words">children()</div>
  </div>
}
