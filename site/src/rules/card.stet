// What a recipe card needs to go in the diary, whether it comes from the form or from a copy.
import ../book/book
import ./address { fits_in_address }
import ./dish { Dish }

pub fn is_in_book(dish_id: Str) -> Bool {
  claim result == any recipe in book.recipes { recipe.dish.id == dish_id }

  book.recipes.any(recipe => recipe.dish.id == dish_id)
}

// A card's page is at /dishes/ID, which for some ids is another dish's page or another screen.
pub fn has_its_own_page(dish: Dish) -> Bool {
  fits_in_address(dish.id) and dish.id != "new" and not is_in_book(dish.id)
}

pub fn can_be_card(dish: Dish) -> Bool {
  // Every card is tagged with skills, none can be taken for a dish in the book, and no sound one is
  // turned away.
  spec names_each_skill_once = every later in 0..dish.skills.size {
    every earlier in 0..later { dish.skills[earlier] != dish.skills[later] }
  }

  spec is_id_free = fits_in_address(dish.id) and dish.id != "new" and not is_in_book(dish.id)
  claim result
    == (dish.skills.size >= 1 and names_each_skill_once and is_id_free and not dish.name.is_blank())

  // A skill that's named twice would make the dish seem bigger than it is.
  is_tagged = not dish.skills.is_empty() and Set.of(dish.skills).size == dish.skills.size
  is_tagged and has_its_own_page(dish) and not dish.name.is_blank()
}

test can_be_card {
  Dish { id: "scones", name: "Scones", skills: [:oven] }                 => true
  Dish { id: "scones", name: "Scones", skills: [:pastry, :oven] }        => true
  Dish { id: "scones", name: "Scones", skills: [] }                      => false
  Dish { id: "scones", name: "Scones", skills: [:oven, :pastry, :oven] } => false
  Dish { id: "scones", name: " ", skills: [:oven] }                      => false
  Dish { id: "omelet", name: "Scones", skills: [:oven] }                 => false
  Dish { id: "new", name: "Scones", skills: [:oven] }                    => false
  Dish { id: "", name: "Scones", skills: [:oven] }                       => false
}
