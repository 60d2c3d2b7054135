// Dishes that need just one skill, so that any of them can be the first he ever makes.
import ../rules/dish { Dish }
import ../rules/recipe { Recipe }

pub const recipes: List<Recipe> = [
  Recipe {
    dish: Dish { id: "boiled-eggs", name: "Boiled eggs and toast", skills: [:boiling] },
    picture: :boiled_eggs,
    takes: "15 minutes",
    ingredients: ["2 eggs", "2 slices of bread", "Butter", "Salt and pepper"],
    method: [
      "Bring a small pan of water to a boil, deep enough to cover the eggs.",
      "Lower the eggs in on a spoon. Set a timer for 10 minutes.",
      "Meanwhile, toast and butter the bread.",
      "Cool the eggs under the cold tap, then peel, halve and salt them.",
    ],
  },
  Recipe {
    dish: Dish { id: "buttered-spaghetti", name: "Buttered spaghetti", skills: [:boiling] },
    picture: :noodles,
    takes: "20 minutes",
    ingredients: [
      "A bundle of spaghetti as thick as your thumb",
      "1 tablespoon of butter",
      "A handful of grated Parmesan",
    ],
    method: [
      "Bring a big pan of water to a boil with a teaspoon of salt.",
      "Add the spaghetti, stir once, and boil it for as long as the packet says.",
      "Bite a strand. If it is tender, save half a cup of the water and drain the rest.",
      "Stir in the butter, the cheese and a splash of the saved water.",
    ],
  },
  Recipe {
    dish: Dish { id: "chopped-salad", name: "Ham and cheese salad", skills: [:chopping] },
    picture: :salad,
    takes: "15 minutes",
    ingredients: [
      "Half a small lettuce",
      "1 tomato",
      "Half a cucumber",
      "2 slices of ham",
      "A piece of cheddar",
      "Salad dressing",
    ],
    method: [
      "Wash the vegetables, and put a damp cloth under your board.",
      "Halve the cucumber lengthwise, lay it flat side down, and slice it.",
      "Cut everything else into pieces that would sit on a fork.",
      "Toss it all in a bowl with a spoonful of dressing.",
    ],
  },
  Recipe {
    dish: Dish { id: "fried-egg", name: "Fried egg on toast", skills: [:frying] },
    picture: :fried_egg,
    takes: "10 minutes",
    ingredients: ["1 or 2 eggs", "A thick slice of bread", "Butter", "Salt and pepper"],
    method: [
      "Melt a teaspoon of butter in a frying pan over medium heat.",
      "Crack the egg into a cup. When the butter foams, slide it in.",
      "Cover the pan for 4 minutes, until the egg is set. Make the toast.",
      "Lift the egg onto the toast, and turn off the stove.",
    ],
  },
  Recipe {
    dish: Dish { id: "grilled-cheese", name: "Grilled cheese sandwich", skills: [:frying] },
    picture: :sandwich,
    takes: "10 minutes",
    ingredients: ["2 slices of bread", "2 slices of cheddar", "Soft butter"],
    method: [
      "Put the cheese between the bread, and butter the outsides.",
      "Lay it in a frying pan over medium-low heat for 3 minutes.",
      "When it is golden underneath, turn it over for 3 minutes more.",
    ],
  },
  Recipe {
    dish: Dish { id: "baked-potato", name: "Baked potato with cheese", skills: [:oven] },
    picture: :baked_potato,
    takes: "1¼ hours, mostly waiting",
    ingredients: ["1 large potato", "Oil and salt", "Butter", "A handful of grated cheese"],
    method: [
      "Heat the oven to 425°F (220°C).",
      "Scrub the potato, prick it all over, and rub it with oil and salt.",
      "Bake it for an hour, until a knife slides in easily. Turn the oven off.",
      "Split it, and fill it with the butter and cheese.",
    ],
  },
]
