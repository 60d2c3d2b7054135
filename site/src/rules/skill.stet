// The skills that a dish can be tagged with, roughly from the easiest to the hardest.
import json { Json }

// A `phrase` is the skill's name in the middle of a sentence.
pub table Skill | label: Str       | phrase: Str {
  boiling       | "Boiling"        | "boiling"
  chopping      | "Chopping"       | "chopping"
  frying        | "Frying"         | "frying"
  oven          | "Using the oven" | "using the oven"
  mashing       | "Mashing"        | "mashing"
  simmering     | "Simmering"      | "simmering"
  whisking      | "Whisking"       | "whisking"
  browning      | "Browning"       | "browning"
  roasting      | "Roasting"       | "roasting"
  sauce         | "Making a sauce" | "making a sauce"
  braising      | "Slow cooking"   | "slow cooking"
  pastry        | "Making pastry"  | "making pastry"
}

pub Skill is Json
