// Every dish, grouped by how far it is from what he can do.
import icons { Icon }
import text_search
import ../pictures/dish_picture { DishPicture }
import ../rules/recipe { Recipe }
import ../state/kitchen
import ./frame { Frame }

view Dishes(edit search: Text = "") at "/dishes" in Frame {
  live found = kitchen.recipes
    .filter(it => text_search.contains(it.dish.name, @search.trim()))
    .sorted_by(it => skills_away(it))
  live wanted = @found.filter(it => not kitchen.is_turned_down(it.dish.id))
  live from_book = @wanted.filter(it => kitchen.card_for(it.dish.id) is none)

  <title>"Dishes"</title>
  <header>
    <h1>"Dishes"</h1>
    <a class="button primary" href="/dishes/new"><Icon name={icons.plus}/>"Add a recipe card"</a>
  </header>
  <input
    type="search"
    aria-label="Find a dish"
    placeholder="Find a dish by name"
    value={edit @search}
  />
  if @found.is_empty() {
    <p class="empty">"No dish has “{@search.trim()}” in its name."</p>
  }
  <Shelf
    title="Your recipe cards"
    recipes={@wanted.filter(it => kitchen.card_for(it.dish.id) is not none)}
  />
  <Shelf title="Nothing new to learn" recipes={@from_book.filter(it => skills_away(it) == 0)}/>
  <Shelf title="One step further" recipes={@from_book.filter(it => skills_away(it) == 1)}/>
  <Shelf title="For later on" recipes={@from_book.filter(it => skills_away(it) > 1)}/>
  <Shelf title="Not for me" recipes={@found.filter(it => kitchen.is_turned_down(it.dish.id))}/>
}

fn skills_away(recipe: Recipe) -> Int { recipe.dish.new_skills(kitchen.shown).size }

view Shelf(title: Str, recipes: [Recipe]) {
  if recipes.is_empty() { return }

  <article class="shelf">
    <h2>{title}</h2>
    <ul class="tiles">
      for it in recipes key it.dish.id { <Tile recipe={it}/> }
    </ul>
  </article>
}

view Tile(recipe: Recipe) {
  times = kitchen.suppers.count(supper => supper.dish_id == recipe.dish.id)

  <li>
    <a class="tile" href="/dishes/{recipe.dish.id}">
      <DishPicture picture={recipe.picture}/>
      <strong>{recipe.dish.name}</strong>
      match recipe.dish.new_skills(kitchen.shown) {
        [] => {}
        [skill] => <small>"New: {skill.phrase}"</small>
        else => <small>"{skills_away(recipe)} new skills"</small>
      }
      if times > 0 {
        <small>
          if times == 1 { "Made once" } else { "Made {times} times" }
        </small>
      }
    </a>
  </li>
}
