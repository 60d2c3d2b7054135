// Dishes that bring three or more skills together, which are the kind that someone might miss.
import ../rules/dish { Dish }
import ../rules/recipe { Recipe }

pub const recipes: List<Recipe> = [
  Recipe {
    dish: Dish {
      id: "leek-soup",
      name: "Leek and potato soup",
      skills: [:chopping, :mashing, :simmering],
    },
    picture: :green_soup,
    takes: "40 minutes",
    ingredients: ["1 leek", "1 large potato", "2 cups of stock", "Butter and milk"],
    method: [
      "Slice the leek and rinse out the grit. Peel and dice the potato.",
      "Simmer both in the stock for 25 minutes, until very soft.",
      "Mash it in the pan, then stir in some butter and a good splash of milk.",
    ],
  },
  Recipe {
    dish: Dish {
      id: "pork-chop",
      name: "Pork chop with apples",
      skills: [:chopping, :frying, :browning],
    },
    picture: :chop,
    takes: "25 minutes",
    ingredients: ["1 pork chop", "1 apple", "Oil and butter", "Salt and pepper"],
    method: [
      "Core the apple and cut it into wedges. Pat the chop dry and season it.",
      "Brown the chop in hot oil, about 4 minutes a side, until it is 145°F (63°C) inside.",
      "While it rests on a plate, fry the apple in butter for 5 minutes.",
    ],
  },
  Recipe {
    dish: Dish {
      id: "meat-sauce",
      name: "Spaghetti with meat sauce",
      skills: [:boiling, :chopping, :simmering, :browning],
    },
    picture: :spaghetti,
    takes: "50 minutes",
    ingredients: [
      "Half a pound of ground beef",
      "Half an onion",
      "1 can of crushed tomatoes",
      "Spaghetti and Parmesan",
    ],
    method: [
      "Chop the onion finely.",
      "Brown the beef in a hot pan, then add the onion for 5 minutes.",
      "Add the tomatoes and some salt, and simmer for 30 minutes.",
      "Boil and drain the spaghetti. Spoon on half the sauce, and freeze the rest.",
    ],
  },
  Recipe {
    dish: Dish {
      id: "cheese-pie",
      name: "Cheese and onion pie",
      skills: [:chopping, :oven, :pastry],
    },
    picture: :lattice_pie,
    takes: "2 hours",
    ingredients: [
      "2 cups of flour",
      "Half a cup of cold butter",
      "2 potatoes and 1 onion",
      "2 cups of grated cheddar",
      "Half a cup of cream",
    ],
    method: [
      "Rub the butter into the flour, bind it with cold water, and chill it for 30 minutes.",
      "Peel the vegetables, slice them thinly, and toss them with the cheese, cream and some salt.",
      "Line a pie dish with two thirds of the pastry. Fill it, and lay the rest across in strips.",
      "Bake for 70 minutes at 350°F (180°C), until a knife slides in easily. Turn the oven off.",
    ],
  },
  Recipe {
    dish: Dish { id: "quiche", name: "Bacon quiche", skills: [:frying, :oven, :whisking, :pastry] },
    picture: :quiche,
    takes: "1¾ hours",
    ingredients: [
      "1¼ cups of flour",
      "6 tablespoons of cold butter",
      "4 slices of bacon",
      "3 eggs",
      "1 cup of cream",
      "A handful of grated cheese",
    ],
    method: [
      "Rub the butter into the flour, bind it with cold water, and chill it for 30 minutes.",
      "Line a pie dish with it, prick it, and bake it for 15 minutes at 375°F (190°C).",
      "Fry the bacon and crumble it in. Whisk the eggs, cream and cheese, and pour them over.",
      "Bake for 35 minutes, until the middle is set. Turn the oven off.",
    ],
  },
  Recipe {
    dish: Dish {
      id: "beef-stew",
      name: "Beef stew",
      skills: [:chopping, :simmering, :browning, :braising],
    },
    picture: :stew,
    takes: "2½ hours, mostly waiting",
    ingredients: [
      "1 pound of stewing beef",
      "1 onion, 2 carrots and 2 potatoes",
      "Oil and flour",
      "2 cups of beef stock",
    ],
    method: [
      "Cut the vegetables into chunks. Dust the beef with flour and salt.",
      "Brown the beef in oil in a heavy pot, a few pieces at a time.",
      "Add the vegetables and stock, cover, and cook on the lowest heat for 2 hours.",
      "Simmer uncovered for 10 minutes to thicken it. It makes three suppers, and freezes well.",
    ],
  },
  Recipe {
    dish: Dish {
      id: "sausages-and-mash",
      name: "Sausages, mash and gravy",
      skills: [:boiling, :frying, :mashing, :browning, :sauce],
    },
    picture: :sausages_and_mash,
    takes: "45 minutes",
    ingredients: [
      "2 or 3 sausages",
      "6 small potatoes",
      "Butter and milk",
      "1 tablespoon of flour",
      "1 cup of beef stock",
    ],
    method: [
      "Boil the potatoes for 20 minutes, until very soft.",
      "Meanwhile, brown the sausages until they are 160°F (71°C) inside, and set them aside.",
      "Stir the flour into the fat in their pan. Add the stock slowly, stirring until it thickens.",
      "Mash the potatoes with butter and milk.",
    ],
  },
  Recipe {
    dish: Dish {
      id: "roast-chicken",
      name: "Sunday roast chicken",
      skills: [:boiling, :chopping, :oven, :roasting, :sauce],
    },
    picture: :roast_chicken,
    takes: "2 hours",
    ingredients: [
      "A 3-pound chicken",
      "2 potatoes",
      "Oil and salt",
      "1 tablespoon of flour",
      "1 cup of stock",
    ],
    method: [
      "Heat the oven to 400°F (200°C). Quarter the potatoes, and boil them for 5 minutes.",
      "Oil and salt the chicken and potatoes in a roasting pan, and wash your hands.",
      "Roast for about 75 minutes, until the thigh is 165°F (74°C). Turn the oven off.",
      "Lift everything out to rest. On the stove, stir the flour and then the stock into the juices.",
    ],
  },
  Recipe {
    dish: Dish {
      id: "pot-pie",
      name: "Chicken pot pie",
      skills: [:chopping, :oven, :browning, :sauce, :pastry],
    },
    picture: :pot_pie,
    takes: "1½ hours",
    ingredients: [
      "1 cup of flour, and a spoonful more",
      "4 tablespoons of cold butter",
      "1 carrot and half an onion",
      "2 boneless chicken thighs",
      "Oil",
      "1 cup of milk",
    ],
    method: [
      "Rub the butter into the cup of flour, bind it with cold water, and chill it.",
      "Chop the vegetables and then the chicken, and brown them in oil.",
      "Stir in the spoonful of flour, then the milk a little at a time, until it is thick.",
      "Put it in a dish, cover it with the rolled pastry, and cut a slit.",
      "Bake for 35 minutes at 400°F (200°C), until it is 165°F (74°C) inside. Turn the oven off.",
    ],
  },
  Recipe {
    dish: Dish {
      id: "pot-roast",
      name: "Pot roast with gravy",
      skills: [:chopping, :oven, :browning, :sauce, :braising],
    },
    picture: :pot_roast,
    takes: "3½ hours, mostly waiting",
    ingredients: [
      "2 pounds of beef chuck",
      "1 onion, 3 carrots and 3 potatoes",
      "2 cups of beef stock",
      "Oil",
      "1 tablespoon each of butter and flour",
    ],
    method: [
      "Heat the oven to 300°F (150°C). Cut the vegetables into large chunks.",
      "Salt the beef, and brown it all over in oil in a heavy pot.",
      "Add the vegetables and stock. Cover, and give it 3 hours in the oven. Turn the oven off.",
      "Melt the butter in a pan, stir in the flour, and add the juices slowly to make gravy.",
    ],
  },
  Recipe {
    dish: Dish {
      id: "shepherds-pie",
      name: "Shepherd's pie",
      skills: [:boiling, :chopping, :oven, :mashing, :simmering, :browning],
    },
    picture: :potato_pie,
    takes: "1¼ hours",
    ingredients: [
      "Half a pound of ground lamb",
      "1 onion, 1 carrot and 2 large potatoes",
      "1 cup of stock",
      "Butter and milk",
    ],
    method: [
      "Peel and chop the vegetables. Boil the potatoes for 20 minutes.",
      "Brown the lamb. Add the onion, carrot and stock, and simmer for 20 minutes.",
      "Mash the potatoes with butter and milk, and spread them over the meat in a dish.",
      "Bake for 25 minutes at 400°F (200°C), until the peaks are brown. Turn the oven off.",
    ],
  },
]
