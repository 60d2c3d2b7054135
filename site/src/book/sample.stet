// Three weeks of someone's diary, to look around in before starting one's own.
import time { Date }
import ../rules/diary { Diary }
import ../rules/dish { Dish }
import ../rules/recipe { Recipe }
import ../rules/skill { Skill }
import ../rules/supper { Outcome, Supper }
import ./book

const cards: List<Recipe> = [
  Recipe {
    dish: Dish { id: "ruths-soup", name: "Ruth's rainy day soup", skills: [:chopping, :simmering] },
    picture: :green_soup,
    takes: "Half an hour",
    author: "Ruth",
    ingredients: ["1 onion", "2 sticks of celery", "A cup of peas", "2 cups of stock"],
    method: ["Chop the onion and celery small.", "Simmer it all for 20 minutes. Plenty of pepper."],
  },
  Recipe {
    dish: Dish {
      id: "ruths-pie",
      name: "Ruth's chicken and leek pie",
      skills: [:chopping, :oven, :simmering, :browning, :sauce, :pastry],
    },
    picture: :pot_pie,
    takes: "A Sunday morning",
    author: "Ruth",
    ingredients: [
      "4 chicken thighs",
      "2 leeks",
      "Butter, flour and milk",
      "Mustard",
      "Pastry, as Mother made it",
    ],
    method: [
      "Cut up the chicken and brown it well. Don't rush this.",
      "Add the sliced leeks and a little water, and simmer until soft.",
      "Make a white sauce, with a good spoon of mustard. Walter likes extra.",
      "Cover with pastry, and bake at 400°F for 35 minutes.",
    ],
  },
]

data Evening {
  days_ago: Int,
  dish_id: Text,
  outcome: Outcome = :well,
  trouble: Skill? = none,
  note: Text = "",
}

const evenings: List<Evening> = [
  Evening {
    days_ago: 21,
    dish_id: "boiled-eggs",
    note: "The timer is in the drawer with the string.",
  },
  Evening {
    days_ago: 19,
    dish_id: "fried-egg",
    outcome: :badly,
    note: "Medium is 4 on this stove, not 7.",
  },
  Evening {
    days_ago: 18,
    dish_id: "buttered-spaghetti",
    note: "Made enough for two. Half next time.",
  },
  Evening { days_ago: 16, dish_id: "fried-egg" },
  Evening { days_ago: 14, dish_id: "chopped-salad", note: "Her small knife is the sharp one." },
  Evening { days_ago: 12, dish_id: "baked-potato", note: "Put it in when the news starts." },
  Evening {
    days_ago: 10,
    dish_id: "ham-and-mash",
    outcome: :so_so,
    trouble: :mashing,
    note: "Lumps. Mash before the milk goes in.",
  },
  Evening { days_ago: 8, dish_id: "hash", note: "Good with an egg on top." },
  Evening { days_ago: 6, dish_id: "baked-salmon", note: "Twelve minutes was plenty." },
  Evening {
    days_ago: 5,
    dish_id: "ruths-soup",
    note: "Very nearly right. More pepper than seems wise.",
  },
  Evening {
    days_ago: 4,
    dish_id: "meat-sauce",
    outcome: :badly,
    trouble: :browning,
    note: "The meat went gray. Get the pan hotter, and leave it alone.",
  },
  Evening { days_ago: 1, dish_id: "grilled-cheese" },
]

pub fn diary_until(today: Date) -> Diary {
  var written = Diary()
  for card in cards {
    written.save_card(card) catch _ { panic("her cards are fit to save") }
  }

  for evening in evenings {
    written.write(evening.to_supper(today), today) catch _ { panic("every evening is in the past") }
  }

  written.miss("ruths-pie")
  written
}

fn Evening.to_supper(self, today: Date) -> Supper {
  dishes = book.dishes + cards.map(card => card.dish)
  made = dishes.first_where(it => it.id == @dish_id) else panic("there's no such dish")
  Supper {
    id: "sample-{@days_ago}",
    day: today.plus_days(-@days_ago) else today,
    dish_id: made.id,
    dish_name: made.name,
    skills: made.skills,
    outcome: @outcome,
    trouble: @trouble,
    note: @note,
  }
}
