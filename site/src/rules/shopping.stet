// Lays out the one shopping list for the plan.
import ../book/things { Aisle, Thing }
import ./card { is_in_book }
import ./diary { Diary }
import ./dish { Dish }
import ./need { Item, Need, needs_of }
import ./recipe { Recipe }

// Only this module can make a Row or a Group, so whatever the page lists came from `list_for`.
pub type Row {
  pub readonly item: Item,
  pub readonly needs: List<Need>,
  pub readonly is_ticked: Bool,
}

pub type Heading = aisle(Aisle) | card(Dish)

// Only a card's group can have no rows.
pub type Group { pub readonly heading: Heading, pub readonly rows: List<Row> }

// A card with no lines still has to be looked at.
pub fn Group.is_ticked(self) -> Bool { not @rows.is_empty() and @rows.all(row => row.is_ticked) }

pub fn list_for(diary: Diary) -> List<Group> {
  // Every need of every planned dish that's within reach has a row.
  claim every need: Need {
    if diary.is_to_buy(need) { has_row(result, need.item) }
  }

  // A row has all such needs for its item, and no others, and there's no row without one.
  claim every group in result {
    every row in group.rows {
      not row.needs.is_empty() and every need: Need {
        row.needs.has(need) == (need.item == row.item and diary.is_to_buy(need))
      }
    }
  }

  // A row is ticked exactly when his ticks cover all its needs.
  claim every group in result {
    every row in group.rows {
      row.is_ticked == every need in row.needs { diary.ticks.has(need) }
    }
  }

  needs = diary.needs_to_buy()
  recipes = diary.recipes_to_shop_for()
  (aisles, cards) = (by_aisle(needs, diary.ticks), by_card(recipes, needs, diary.ticks))
  prove every need in needs {
    any recipe in recipes { needs_of(recipe).has(need) }
  }

  prove every need in needs { has_row(aisles, need.item) or has_row(cards, need.item) }
  groups = aisles + cards
  prove every group in groups {
    every row in group.rows { is_row_for(row, needs, diary.ticks) }
  }

  groups
}

spec fn is_row_for(row: Row, needs: [Need], ticks: [Need]) -> Bool {
  not row.needs.is_empty()
    and row.needs == needs.filter(need => need.item == row.item)
    and row.is_ticked == every need in row.needs { ticks.has(need) }
}

spec fn has_row(groups: [Group], item: Item) -> Bool {
  any group in groups {
    any row in group.rows { row.item == item }
  }
}

fn by_aisle(needs: [Need], ticks: [Need]) -> List<Group> {
  claim every group in result {
    every row in group.rows { is_row_for(row, needs, ticks) }
  }

  claim every need in needs {
    if need.item is :thing(_) { has_row(result, need.item) }
  }

  things = needs.filter_map(need => if need.item is :thing(thing) { thing } else { none })
  Aisle.all
    .map(aisle => group_of(:aisle(aisle), items_in(aisle, things), needs, ticks))
    .filter(group => not group.rows.is_empty())
}

fn items_in(aisle: Aisle, things: [Thing]) -> List<Item> {
  claim every thing in things {
    if thing.aisle == aisle { result.has(:thing(thing)) }
  }

  Set.of(things)
    .keys()
    .filter(thing => thing.aisle == aisle)
    .sorted_by(thing => thing.label)
    .map(thing => Item.thing(thing))
}

fn by_card(recipes: [Recipe], needs: [Need], ticks: [Need]) -> List<Group> {
  claim every group in result {
    every row in group.rows { is_row_for(row, needs, ticks) }
  }

  claim every card in recipes {
    every need in needs {
      if not is_in_book(card.dish.id) and needs_of(card).has(need) { has_row(result, need.item) }
    }
  }

  recipes
    .filter(recipe => not is_in_book(recipe.dish.id))
    .map(card => group_of(:card(card.dish), needs_of(card).map(need => need.item), needs, ticks))
}

fn group_of(heading: Heading, items: [Item], needs: [Need], ticks: [Need]) -> Group {
  claim every row in result.rows { is_row_for(row, needs, ticks) }
  claim every need in needs {
    if items.has(need.item) {
      any row in result.rows { row.item == need.item }
    }
  }

  rows = items.map(item => {
    its_own = needs.filter(need => need.item == item)
    Row { item, needs: its_own, is_ticked: its_own.all(need => ticks.has(need)) }
  })

  Group { heading, rows: rows.filter(row => not row.needs.is_empty()) }
}
