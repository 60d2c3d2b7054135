// A dish with all that's shown about it. The book's recipes and his own cards have the same shape.
import json { Json }
import ./dish { Dish }

pub type Picture =
  | card
  | boiled_eggs
  | noodles
  | salad
  | fried_egg
  | sandwich
  | baked_potato
  | hash
  | salmon
  | ham_and_mash
  | red_soup
  | rice
  | omelet
  | pancakes
  | sausages
  | drumsticks
  | macaroni
  | casserole
  | tart
  | green_soup
  | chop
  | spaghetti
  | sausages_and_mash
  | quiche
  | stew
  | lattice_pie
  | potato_pie
  | roast_chicken
  | pot_pie
  | pot_roast

pub Picture is Json

pub data Recipe is Json {
  dish: Dish,
  picture: Picture = :card,
  // Both of these are free text, as they are on a card: "About an hour" and "Ruth".
  takes: Text = "",
  author: Text = "",
  ingredients: List<Text> = [],
  method: List<Text> = [],
}

pub fn find_recipe(recipes: [Recipe], dish_id: Str) -> Recipe? {
  recipes.first_where(recipe => recipe.dish.id == dish_id)
}

pub spec fn has_each_card_once(cards: [Recipe]) -> Bool {
  every later in 0..cards.size {
    every earlier in 0..later { cards[earlier].dish.id != cards[later].dish.id }
  }
}
