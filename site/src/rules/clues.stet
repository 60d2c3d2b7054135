// Guesses a recipe card's skills from its words, since a beginner may not know them by name. He can
// overrule each guess.
import ./skill { Skill }

// Each clue is the beginning of a word. One that ends in a space is a whole word.
table clues_to(skill: Skill) -> Str {
  :boiling   => "boil,parboil,blanch"
  :chopping  => "chop ,chopped,chopping,dice,dicing,slice ,sliced,slicing,cut up,cut into"
  :frying    => "fry,fried,saut,skillet,griddle"
  :oven      => "oven,bake ,preheat,broil,roast"
  :mashing   => "mash"
  :simmering => "simmer,poach"
  :whisking  => "whisk ,whisked,whisking,beat,whip"
  :browning  => "brown ,browned,browning,sear"
  :roasting  => "roast,baste"
  :sauce     => "gravy,roux,thicken,white sauce,cheese sauce,make the sauce,make a sauce"
  :braising  => "brais,stew ,slow cook,cook slowly"
  :pastry    => "pastry,dough,pie crust,rub in,roll out"
}

// These hold a clue, but ask for no skill.
const false_clues: List<Text> = [
  "brown sugar", "brown rice", "brown bread", "golden brown", "pork chop",
]

pub fn spot_skills(method: Str) -> List<Skill> {
  var words = " "
  for letter in method.lower_ascii().chars {
    words.push_char(if letter is 'a'..='z' { letter } else { ' ' })
  }

  words.add(" ")
  for phrase in false_clues { words = words.replace(phrase, "") }

  Skill.all.filter(
    skill => clues_to(skill).split(',').list().any(clue => words.contains(" {clue}"))
  )
}

expect spot_skills("Brown the beef.\nSIMMER, then thicken") == [:simmering, :browning, :sauce]
expect spot_skills("Add brown sugar, whiskey and baked beans").is_empty()
expect spot_skills("Sauté the pork chop until golden brown") == [:frying]
expect spot_skills("").is_empty()
