// What a friend who can cook would say about each skill.
import ../rules/skill { Skill }

pub table tip(skill: Skill) -> Str {
  :boiling   => "Wait for big, rolling bubbles before anything goes in, and then set a timer."
  :chopping  => "Cut a flat side first so that nothing rolls, and curl your fingertips under."
  :frying    => "Medium heat is enough. Listen for a gentle sizzle, and stay with the pan."
  :oven      => "Give the oven 15 minutes to heat up, set a timer, and use dry oven gloves."
  :mashing   => "Cook until a knife meets no resistance. Mash first, and add the milk after."
  :simmering => "You want a few lazy bubbles. If it spits, turn it down, and stir now and then."
  :whisking  => "Use a bigger bowl than you'd think, and beat from side to side with your wrist."
  :browning  => "Dry the meat, give it room in the pan, and leave it be until it lifts easily."
  :roasting  => "Spread things out so that they don't steam, and trust a thermometer over the clock."
  :sauce     => "Keep the heat low and add the liquid a splash at a time. Lumps will whisk out."
  :braising  => "Keep the lid on and the heat low. If the meat is tough, it only needs longer."
  :pastry    => "Keep everything cold, and handle it as little as you can. Cracks can be patched."
}

// How to recognize the skill on a recipe card.
pub table meaning(skill: Skill) -> Str {
  :boiling   => "In bubbling water"
  :chopping  => "Slicing or dicing"
  :frying    => "In a pan, with fat"
  :oven      => "Anything baked"
  :mashing   => "Crushing until smooth"
  :simmering => "Bubbling gently"
  :whisking  => "Eggs or a batter"
  :browning  => "A crust on meat"
  :roasting  => "Uncovered and hot"
  :sauce     => "Gravy or white sauce"
  :braising  => "Lid on, low and long"
  :pastry    => "Rubbing in, rolling out"
}
