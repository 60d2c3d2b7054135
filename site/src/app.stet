import ./book/book
import ./pictures/dish_picture { DishPicture }

view Page() {
  <main class="flow">
    <h1>"Dishes"</h1>
    <ul class="tiles">
      for recipe in book.recipes key recipe.dish.id {
        <li><DishPicture picture={recipe.picture}/>{recipe.dish.name}</li>
      }
    </ul>
  </main>
}
