import test_tabs { css, in_row, open_tab, role }
import ./visits { fill_in_card, open_stored, reload_and_add_card, reload_and_write_down, saved }

with test_tabs

test "a card is tagged from its words and his ticks, and can become the dish that he misses" {
  tab = open_tab("/dishes")
  tab.click("Add a recipe card")
  tab.type("What's the dish called?", "Ruth's goulash")
  tab.type("Whose recipe is it?", "Ruth")
  tab.type("How long does it take?", "All afternoon")
  tab.paste("What goes in it?", "Beef\n\n  Paprika \n")
  tab.type("What does the card say to do?", "Brown it, but don't boil")
  tab.click(role(:checkbox, "Boiling"))
  tab.click(role(:checkbox, "Chopping"))
  tab.type("What does the card say to do?", "Brown and simmer it, but don't boil")
  tab.click(role(:radio, "Beef stew"))
  tab.click("Save the card")
  expect tab.texts(css(".spread p, .ingredients li"))
    == ["From the kitchen of Ruth", "All afternoon", "Beef", "Paprika"]
  expect tab.texts(css(".skill-tags li")) == ["Chopping (new)", "Simmering (new)", "Browning (new)"]
  expect tab.attribute(css(".dish-picture"), "data-picture") == "stew"

  tab.click("I miss this one")
  expect tab.texts(css(".ahead h2")) == ["Ham and cheese salad", "Tomato soup", "Ruth's goulash"]
  tab.click("Dishes")
  expect tab.texts(in_row("Your recipe cards", css("strong"))) == ["Ruth's goulash"]
  tab.click("Add a recipe card")
  expect tab.value("Whose recipe is it?") == "Ruth"
}

test "a card needs a name of its own and a skill" {
  tab = open_tab("/")
  reload_and_add_card(tab, "  ", "Bake it")
  expect tab.is_visible("Give the dish a name.")
  tab.type("What's the dish called?", "beef STEW ")
  expect tab.has_text(role(:alert), "already a dish with that name")
  tab.type("What's the dish called?", "Her stew")
  tab.click(role(:checkbox, "Using the oven"))
  tab.click("Save the card")
  expect tab.is_visible("Tick at least one skill.") and saved(tab).cards.is_empty()
}

test "a name of just an invisible character is no name, on a new card or a changed one" {
  name = each("\u{200b}", "\u{200d}", "\u{2060}")
  tab = open_tab("/")
  if each(false, true) {
    reload_and_add_card(tab, "Scones", "Bake them")
    tab.click("Change this card")
  } else {
    tab.visit("/dishes/new")
  }

  before = saved(tab)
  fill_in_card(tab, name, "Chop it.")
  expect tab.is_visible("Give the dish a name.") and saved(tab) == before
  expect tab.value("What does the card say to do?") == "Chop it."
}

test "whatever he types, each form saves it or says what's wrong" {
  set_time_limit(120s)
  typed = each(
    " \u{200c}\u{a0}\u{2060} ",
    "\u{feff}",
    "\u{3000}\u{2028}",
    "\u{200e}\u{ad}",
    "\u{200b}Scones",
    "\u{1}\u{301}",
    `"../<b>\`,
  )
  tab = open_tab("/dishes/new")
  for field in [
    "What's the dish called?",
    "Whose recipe is it?",
    "How long does it take?",
    "What goes in it?",
    "What does the card say to do?",
  ] {
    tab.paste(field, typed)
  }

  tab.click(role(:checkbox, "Chopping"))
  tab.click("Save the card")
  expect saved(tab).cards.size + tab.count(css("form .alert")) == 1

  tab.visit("/supper?made=hash")
  tab.click("Went well")
  tab.paste("A note for next time", typed)
  tab.click("Save in the diary")
  expect saved(tab).suppers.size == 1
}

test "changing or removing a card leaves what he showed by making it" {
  tab = open_tab("/")
  reload_and_add_card(tab, "Rarebit", "Make a cheese sauce")
  card_address = tab.address()
  reload_and_write_down(tab, "Rarebit", "Went well")

  tab.visit(card_address)
  tab.click("Change this card")
  tab.click(role(:checkbox, "Making a sauce"))
  tab.click(role(:checkbox, "Frying"))
  tab.click("Save the card")
  expect tab.texts(css(".skill-tags li")) == ["Frying (new)"] and saved(tab).cards.size == 1
  tab.click("Remove this card")
  tab.click("Keep it")
  expect saved(tab).cards.size == 1
  tab.click("Remove this card")
  tab.click("Remove it")
  expect tab.address() == "/dishes" and saved(tab).cards.is_empty()

  tab.click("Diary")
  tab.click("Change Rarebit on Mar 1, 2027")
  tab.type("A note for next time", "More mustard")
  tab.click("Save in the diary")
  expect saved(tab).suppers[0].skills == [:sauce] and tab.is_visible("More mustard")
}

test "a card that was once saved with no skills isn't suggested until he ticks one" {
  tab = open_stored(
    "/",
    `{"suppers": [], "cards": [{"dish": {"id": "trifle", "name": "Trifle", "skills": []}}]}`,
  )
  expect tab.texts(css(".best h2, .other h3"))
    == ["Boiled eggs and toast", "Buttered spaghetti", "Ham and cheese salad"]
  tab.visit("/dishes/trifle")
  tab.click("Change this card")
  tab.click(role(:checkbox, "Whisking"))
  tab.click("Save the card")
  tab.click("Today")
  expect tab.texts(css(".best h2, .lesson strong")) == ["Trifle", "One new skill: whisking."]
}

test "a card that was once saved with an id from the book doesn't pass for the book's dish" {
  tab = open_stored(
    "/",
    `{"suppers": [], "cards": [{"dish": {"id": "boiled-eggs", "name": "Pie", "skills": ["oven", "pastry"]}}]}`,
  )
  tab.click("Show me the recipe")
  expect tab.texts(css("h1, .alert")) == ["Boiled eggs and toast"]
  reload_and_write_down(tab, "Boiled eggs and toast", "Went well")
  expect saved(tab).suppers[0].skills == [:boiling] and saved(tab).cards.size == 1
}

test "a form that was left open doesn't wipe out what he has since copied from her card" {
  tab = open_tab("/")
  reload_and_add_card(tab, "Scones", "Bake them")
  left_open = open_tab("{tab.address()}/change")
  tab.click("Change this card")
  tab.paste("What goes in it?", "Flour\nButter")
  tab.click("Save the card")
  left_open.type("How long does it take?", "An hour")
  left_open.click("Save the card")
  expect saved(tab).cards.map(it => "{it.takes}: {it.ingredients.join(", ")}")
    == ["An hour: Flour, Butter"]
}
