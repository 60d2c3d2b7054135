// What there is to buy for the book's dishes. Saved ticks refer to a thing by its case, so a case
// must never be renamed.
import json { Json }

// These are in the order of the shopping list.
pub table Aisle | label: Str {
  produce       | "Fruit and vegetables"
  meat          | "Meat and fish"
  dairy         | "Dairy and eggs"
  bakery        | "Bread"
  frozen        | "Frozen"
  cupboard      | "Cupboard"
}

pub table Thing      | label: Str           | aisle: Aisle {
  apples             | "Apples"             | :produce
  baby_carrots       | "Baby carrots"       | :produce
  berries            | "Berries"            | :produce
  carrots            | "Carrots"            | :produce
  cherry_tomatoes    | "Cherry tomatoes"    | :produce
  cucumber           | "Cucumber"           | :produce
  leeks              | "Leeks"              | :produce
  lemons             | "Lemons"             | :produce
  lettuce            | "Lettuce"            | :produce
  mushrooms          | "Mushrooms"          | :produce
  new_potatoes       | "New potatoes"       | :produce
  onions             | "Onions"             | :produce
  potatoes           | "Potatoes"           | :produce
  tomatoes           | "Tomatoes"           | :produce
  bacon              | "Bacon"              | :meat
  beef_chuck         | "Beef chuck"         | :meat
  chicken_drumsticks | "Chicken drumsticks" | :meat
  chicken_thighs     | "Chicken thighs"     | :meat
  ground_beef        | "Ground beef"        | :meat
  ground_lamb        | "Ground lamb"        | :meat
  ham                | "Ham"                | :meat
  pork_chops         | "Pork chops"         | :meat
  salmon             | "Salmon"             | :meat
  sausages           | "Sausages"           | :meat
  stewing_beef       | "Stewing beef"       | :meat
  whole_chicken      | "Whole chicken"      | :meat
  butter             | "Butter"             | :dairy
  cheddar            | "Cheddar"            | :dairy
  cheese             | "Cheese"             | :dairy
  cream              | "Cream"              | :dairy
  eggs               | "Eggs"               | :dairy
  milk               | "Milk"               | :dairy
  parmesan           | "Parmesan"           | :dairy
  bread              | "Bread"              | :bakery
  peas               | "Peas"               | :frozen
  baked_beans        | "Baked beans"        | :cupboard
  baking_powder      | "Baking powder"      | :cupboard
  beef_stock         | "Beef stock"         | :cupboard
  cider              | "Cider"              | :cupboard
  corned_beef        | "Corned beef"        | :cupboard
  crushed_tomatoes   | "Crushed tomatoes"   | :cupboard
  flour              | "Flour"              | :cupboard
  macaroni           | "Macaroni"           | :cupboard
  oil                | "Oil"                | :cupboard
  pepper             | "Pepper"             | :cupboard
  rice               | "Rice"               | :cupboard
  salad_dressing     | "Salad dressing"     | :cupboard
  salt               | "Salt"               | :cupboard
  spaghetti          | "Spaghetti"          | :cupboard
  stock              | "Stock"              | :cupboard
  syrup              | "Syrup"              | :cupboard
}

pub Thing is Json
