// Each kind of change that he can make to his diary, for tests that try them all.
import test_tabs { BrowserTab, css }
import ./visits {
  bring_in, cooked, fill_in_card, fill_in_supper, go_to_recipe, open_diary, plan_suppers, planned,
  reload_and_add_card, swap, turn_down, write_down,
}

pub type Change =
  | supper
  | correction
  | removal
  | new_card
  | card
  | card_removal
  | choice
  | goal
  | copied_in
  | plan
  | turning_down
  | offering_again
  | swap
  | take_off
  | tick

// A diary in which each Change can be made. It leaves the tab on a card's page.
pub fn open_full_diary() -> BrowserTab {
  tab = open_diary("/", [cooked(1, "omelet")])
  turn_down(tab, "Pancakes for supper")
  plan_suppers(tab, 2)
  reload_and_add_card(tab, "Scones", "Bake them")
  tab
}

pub fn make_change(tab: BrowserTab, change: Change) {
  match change {
    :supper => write_down(tab, "Tomato soup", "Went well")
    :correction => {
      tab.click("Diary")
      tab.click("Change Cheese omelet on Feb 1, 2027")
      fill_in_supper(tab, "Cheese omelet", "So-so")
    }
    :removal => {
      tab.click("Diary")
      tab.click("Remove Cheese omelet on Feb 1, 2027")
      tab.click("Remove it")
    }
    :new_card => {
      tab.click("Dishes")
      tab.click("Add a recipe card")
      fill_in_card(tab, "Trifle", "Whisk it")
    }
    :card => {
      tab.click("Change this card")
      tab.type("Whose recipe is it?", "Ruth")
      tab.click("Save the card")
    }
    :card_removal => {
      tab.click("Remove this card")
      tab.click("Remove it")
    }
    :choice => {
      tab.click("Today")
      tab.click(css(".other:first-child button"))
    }
    :goal => tab.click("I miss this one")
    :plan => plan_suppers(tab, 4)
    :turning_down => tab.click("Not for me")
    :offering_again => {
      go_to_recipe(tab, "Pancakes for supper")
      tab.click("Offer it again")
    }
    :swap => {
      tab.click("Week")
      swap(tab, planned(tab)[1], "Scones")
    }
    :take_off => {
      tab.click("Week")
      tab.click("Take off {planned(tab)[1]}")
    }
    :tick => {
      tab.click("Week")
      tab.click(css(".group:last-child li:last-child label"))
    }
    :copied_in => {
      tab.click("Diary")
      _ = bring_in(tab, `{"suppers": [], "cards": [], "missed_id": "quiche"}`)
    }
  }
}
