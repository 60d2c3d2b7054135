// Dishes that need two skills. Each skill that has no dish to itself is paired here with one that
// has, which is why there's a path to any dish that he might add.
import ../rules/dish { Dish }
import ../rules/recipe { Recipe }

pub const recipes: List<Recipe> = [
  Recipe {
    dish: Dish {
      id: "ham-and-mash",
      name: "Ham and mashed potatoes",
      skills: [:boiling, :mashing],
    },
    picture: :ham_and_mash,
    takes: "35 minutes",
    ingredients: [
      "6 small potatoes",
      "Butter and milk",
      "Half a cup of frozen peas",
      "2 slices of cooked ham",
    ],
    method: [
      "Boil the potatoes whole in salted water for 20 minutes, until very soft.",
      "Boil the peas for 3 minutes in another pan.",
      "Drain the potatoes, and let them steam dry for a minute.",
      "Mash them, skins and all, with butter and a splash of milk. Serve with the ham.",
    ],
  },
  Recipe {
    dish: Dish {
      id: "baked-salmon",
      name: "Baked salmon and new potatoes",
      skills: [:boiling, :oven],
    },
    picture: :salmon,
    takes: "30 minutes",
    ingredients: ["1 salmon fillet", "5 new potatoes", "Butter", "Half a lemon"],
    method: [
      "Heat the oven to 400°F (200°C). Put the potatoes on to boil for 20 minutes.",
      "Lay the salmon on foil on a tray, with butter, salt and a squeeze of lemon.",
      "Bake it for 12 to 15 minutes, until it flakes and is 145°F (63°C) inside.",
      "Turn the oven off. Drain the potatoes and butter them.",
    ],
  },
  Recipe {
    dish: Dish { id: "hash", name: "Corned beef hash", skills: [:chopping, :frying] },
    picture: :hash,
    takes: "30 minutes",
    ingredients: ["1 potato", "Half an onion", "Half a can of corned beef", "Oil"],
    method: [
      "Cut the potato, onion and beef into pieces the size of dice.",
      "Fry the potato and onion in oil, covered, for 15 minutes. Stir now and then.",
      "When the potato is soft, add the beef and fry uncovered for 5 minutes.",
    ],
  },
  Recipe {
    dish: Dish { id: "tomato-soup", name: "Tomato soup", skills: [:chopping, :simmering] },
    picture: :red_soup,
    takes: "40 minutes",
    ingredients: [
      "Half an onion",
      "1 can of crushed tomatoes",
      "1 cup of stock",
      "1 tablespoon of butter",
      "A splash of cream",
    ],
    method: [
      "Chop the onion as finely as you can.",
      "Put it in a pan with the tomatoes, stock and butter, and heat until it bubbles.",
      "Turn it down low and simmer for 30 minutes.",
      "Stir in the cream and taste for salt. Half will keep in the fridge for tomorrow.",
    ],
  },
  Recipe {
    dish: Dish {
      id: "rice-and-peas",
      name: "Buttery rice with peas",
      skills: [:boiling, :simmering],
    },
    picture: :rice,
    takes: "30 minutes",
    ingredients: [
      "Half a cup of long-grain rice",
      "1 cup of stock",
      "Half a cup of frozen peas",
      "Butter and grated cheese",
    ],
    method: [
      "Bring the rice and stock to a boil in a small pan.",
      "Cover, turn the heat as low as it goes, and leave it for 12 minutes.",
      "Add the peas and cook for 4 more. Rest it off the heat, covered, for 5.",
      "Fork in the butter and cheese.",
    ],
  },
  Recipe {
    dish: Dish { id: "omelet", name: "Cheese omelet", skills: [:frying, :whisking] },
    picture: :omelet,
    takes: "10 minutes",
    ingredients: ["3 eggs", "Butter", "A handful of grated cheese", "Salt and pepper"],
    method: [
      "Whisk the eggs with a pinch of salt until there are no streaks.",
      "Melt a teaspoon of butter in a frying pan over medium heat, and pour them in.",
      "Draw the edges to the middle until nothing runs.",
      "Add the cheese, fold it in half, and give it one more minute.",
    ],
  },
  Recipe {
    dish: Dish { id: "pancakes", name: "Pancakes for supper", skills: [:frying, :whisking] },
    picture: :pancakes,
    takes: "20 minutes",
    ingredients: [
      "¾ cup of flour",
      "1 teaspoon of baking powder",
      "1 egg",
      "Half a cup of milk",
      "Butter, syrup and berries",
    ],
    method: [
      "Whisk the egg and milk, then whisk in the flour and baking powder.",
      "Butter a frying pan over medium heat, and pour in a small ladleful.",
      "Turn it when bubbles burst on top, and give it another minute.",
      "Do the same with the rest, and serve with syrup and berries.",
    ],
  },
  Recipe {
    dish: Dish { id: "sausages", name: "Sausages and beans", skills: [:frying, :browning] },
    picture: :sausages,
    takes: "25 minutes",
    ingredients: ["2 or 3 sausages", "Oil", "A small can of baked beans"],
    method: [
      "Heat a teaspoon of oil in a frying pan over medium heat.",
      "Lay in the sausages, and turn each one only when it is deep brown underneath.",
      "Give them 15 to 20 minutes in all, until they are 160°F (71°C) inside.",
      "Warm the beans in a small pan.",
    ],
  },
  Recipe {
    dish: Dish {
      id: "drumsticks",
      name: "Roast drumsticks and carrots",
      skills: [:oven, :roasting],
    },
    picture: :drumsticks,
    takes: "55 minutes",
    ingredients: ["2 or 3 chicken drumsticks", "A handful of baby carrots", "Oil, salt and pepper"],
    method: [
      "Heat the oven to 425°F (220°C).",
      "Oil and season everything, spread it out on a tray, and wash your hands.",
      "Roast for 40 to 45 minutes, turning once, until the chicken is 165°F (74°C) inside.",
      "Turn the oven off, and let the chicken rest for 5 minutes.",
    ],
  },
  Recipe {
    dish: Dish { id: "macaroni", name: "Macaroni and cheese", skills: [:boiling, :sauce] },
    picture: :macaroni,
    takes: "25 minutes",
    ingredients: [
      "1 cup of macaroni",
      "1 tablespoon each of butter and flour",
      "1 cup of milk",
      "1 cup of grated cheddar",
    ],
    method: [
      "Boil the macaroni for as long as the packet says, and drain it.",
      "Melt the butter over low heat, and stir in the flour for a minute.",
      "Add the milk a splash at a time, stirring it smooth, and cook until it is thick.",
      "Off the heat, stir in the cheese and then the macaroni.",
    ],
  },
  Recipe {
    dish: Dish { id: "cider-chicken", name: "Chicken cooked in cider", skills: [:oven, :braising] },
    picture: :casserole,
    takes: "1½ hours, mostly waiting",
    ingredients: [
      "2 chicken thighs",
      "Oil",
      "1 cup of cider",
      "A handful each of baby carrots and button mushrooms",
    ],
    method: [
      "Heat the oven to 325°F (160°C). Oil a heavy pot, lay in the chicken, and wash your hands.",
      "Add the cider, the vegetables and a good pinch of salt.",
      "Cover it, and leave it in the oven for 80 minutes. Turn the oven off.",
      "It is ready when it comes away from the bone and is at least 165°F (74°C) inside.",
    ],
  },
  Recipe {
    dish: Dish { id: "tomato-tart", name: "Cheese and tomato tart", skills: [:oven, :pastry] },
    picture: :tart,
    takes: "1¼ hours",
    ingredients: [
      "1 cup of flour",
      "4 tablespoons of cold butter",
      "A handful of grated cheese",
      "8 cherry tomatoes",
    ],
    method: [
      "Rub the butter into the flour with a pinch of salt, until it looks like crumbs.",
      "Bind it with 3 tablespoons of cold water. Chill it for 30 minutes.",
      "Heat the oven to 400°F (200°C). Roll the pastry as wide as a plate, and put it on a tray.",
      "Add the cheese and tomatoes, fold in the edge, and bake for 30 minutes. Turn the oven off.",
    ],
  },
]
