// Lays out the one shopping list for the plan.
import ../book/things { Aisle, Thing }
import ./card { is_in_book }
import ./diary { Diary }
import ./dish { Dish }
import ./need { Item, Need, needs_of }

// Only this module can make a Row or a Group, so whatever the page lists came from `list_for`.
pub type Row {
  pub readonly item: Item,
  pub readonly needs: List<Need>,
  pub readonly is_ticked: Bool,
}

pub type Heading = aisle(Aisle) | card(Dish)

// Only a card's group can have no rows.
pub type Group { pub readonly heading: Heading, pub readonly rows: List<Row> }

// A card with no lines still has to be looked at.
pub fn Group.is_ticked(self) -> Bool { not @rows.is_empty() and @rows.all(row => row.is_ticked) }

pub fn list_for(diary: Diary) -> List<Group> {
  // It has every need of every planned dish that's within reach, and no others.
  claim every need: Need {
    diary.is_to_buy(need) == any group in result {
      any row in group.rows { row.item == need.item and row.needs.has(need) }
    }
  }

  // Each row is there for some need, and has every need for its item.
  claim every group in result {
    every row in group.rows {
      not row.needs.is_empty() and every need: Need {
        row.needs.has(need) == (need.item == row.item and diary.is_to_buy(need))
      }
    }
  }

  // A row is ticked exactly when his ticks cover all its needs.
  claim every group in result {
    every row in group.rows {
      row.is_ticked == every need in row.needs { diary.ticks.has(need) }
    }
  }

  recipes = diary.recipes_to_shop_for()
  needs = recipes.flat_map(recipe => needs_of(recipe))
  aisles = Aisle.all.map(aisle => group_of(:aisle(aisle), items_in(aisle), needs, diary.ticks))
  cards = recipes
    .filter(recipe => not is_in_book(recipe.dish.id))
    .map(
      card => group_of(:card(card.dish), needs_of(card).map(need => need.item), needs, diary.ticks)
    )

  aisles.filter(group => not group.rows.is_empty()) + cards
}

fn items_in(aisle: Aisle) -> List<Item> {
  Thing.all
    .filter(thing => thing.aisle == aisle)
    .sorted_by(thing => thing.label)
    .map(thing => Item.thing(thing))
}

fn group_of(heading: Heading, items: [Item], needs: [Need], ticks: [Need]) -> Group {
  rows = items.map(item => {
    its_own = needs.filter(need => need.item == item)
    Row { item, needs: its_own, is_ticked: its_own.all(need => ticks.has(need)) }
  })

  Group { heading, rows: rows.filter(row => not row.needs.is_empty()) }
}
