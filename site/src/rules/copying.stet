// Bringing in a copy, from the file's text to the report. `Diary.bring_in` alone decides what comes
// in, and this only counts what it did.
import json
import time { Date }
import ./copy_file { CopyFile }
import ./diary { Diary }
import ./dish { Dish }
import ./recipe { Recipe, find_recipe }
import ./skill { Skill }
import ./supper { Supper }

pub data Tally { suppers: Int, cards: Int }

// All that could be read of a file, and how many of its entries couldn't.
pub data ReadCopy { contents: Diary, unreadable: Tally }

pub data Report {
  added: Tally,
  // His own that the copy has differently.
  kept: Tally,
  damaged: Tally,
  // These are dated after today.
  early_suppers: Int,
  // A copy may miss or turn down a card that isn't here, so these go by the dishes that are listed.
  newly_missed: Dish?,
  newly_turned_down: Int,
}

// This is none if the text isn't a copy at all.
pub fn read_copy(text: Str) -> ReadCopy? {
  file = try json.try_decode<CopyFile>(text)
  contents = Diary.from_copy(file)
  unreadable = Tally {
    suppers: file.suppers.size - contents.suppers.size,
    cards: file.cards.size - contents.cards.size,
  }

  ReadCopy { contents, unreadable }
}

pub fn bring_in(edit his: Diary, copied: ReadCopy, today: Date) -> Report {
  before = copy his
  left_out = his.bring_in(copied.contents, today)

  Report {
    added: Tally {
      suppers: his.suppers.size - before.suppers.size,
      cards: his.cards.size - before.cards.size,
    },
    kept: count_differences(before, copied.contents),
    damaged: Tally {
      suppers: copied.unreadable.suppers + left_out.unfit_suppers,
      cards: copied.unreadable.cards + left_out.unfit_cards,
    },
    early_suppers: left_out.early_suppers,
    newly_missed: if missed_dish(before) is none { missed_dish(his) } else { none },
    newly_turned_down: his.recipes()
      .count(it => his.turned_down.has(it.dish.id) and not before.turned_down.has(it.dish.id)),
  }
}

fn missed_dish(his: Diary) -> Dish? {
  id = try his.missed_id
  find_recipe(his.recipes(), id)?.dish
}

// How many of his suppers and cards `other` has differently, going only by what he entered.
fn count_differences(his: Diary, other: Diary) -> Tally {
  versions = other.suppers.group_by(it => it.id)
  suppers = his.suppers.count(
    own => versions.get(own.id) is some(found)
      and found.any(it => supper_as_entered(it) != supper_as_entered(own))
  )
  cards = his.cards.count(
    own => other.cards.any(
      it => it.dish.id == own.dish.id and card_as_entered(it) != card_as_entered(own)
    )
  )

  Tally { suppers, cards }
}

// The page fills in a supper's name and skills from its dish.
fn supper_as_entered(supper: Supper) -> Supper { Supper { ..supper, dish_name: "", skills: [] } }

// He picks a card's skills, and doesn't choose their order.
fn card_as_entered(card: Recipe) -> Recipe {
  skills = Skill.all.filter(skill => card.dish.skills.has(skill))
  Recipe { ..card, dish: Dish { ..card.dish, skills } }
}
