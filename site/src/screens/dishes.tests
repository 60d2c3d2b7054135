import test_tabs { css, in_row, open_tab }
import ./visits { cooked, open_diary }

with test_tabs

test "the dishes are shelved by how many new skills they need" {
  tab = open_diary("/dishes?search=spaghetti", [
    cooked(1, "buttered-spaghetti"),
    cooked(2, "buttered-spaghetti", outcome: :badly),
  ])
  expect tab.texts(css("h2, .tile strong, .tile small")) == [
    "Nothing new to learn",
    "Buttered spaghetti",
    "Made 2 times",
    "For later on",
    "Spaghetti with meat sauce",
    "3 new skills",
  ]
  tab.type("Find a dish", " MACARONI")
  expect tab.texts(in_row("One step further", css("strong, small")))
    == ["Macaroni and cheese", "New: making a sauce"]
  tab.type("Find a dish", "lobster")
  expect tab.is_visible("No dish has “lobster” in its name.")
  tab.type("Find a dish", "")
  expect tab.count(css(".tile")) == 29
}

test "a suggestion leads to its recipe, and that to the diary" {
  tab = open_tab("/")
  tab.click("Show me the recipe")
  expect tab.texts(css(".ingredients li"))
    == ["2 eggs", "2 slices of bread", "Butter", "Salt and pepper"]
  expect tab.texts(css(".method li"))[2] == "Meanwhile, toast and butter the bread."
  tab.click("I made this")
  expect tab.value("Or pick from all the dishes") == "boiled-eggs"
}

test "a recipe has his note, and a tip for each skill that's new" {
  tab = open_diary("/dishes/macaroni", [
    cooked(1, "boiled-eggs"),
    cooked(2, "macaroni", outcome: :badly, note: "Lumpy"),
    cooked(3, "macaroni", outcome: :so_so),
  ])
  expect tab.texts(css(".skill-tags li, blockquote, .lesson strong"))
    == ["Boiling", "Making a sauce (new)", "Lumpy", "Making a sauce."]
}

test "any dish that's within reach can be made next, and no other" {
  tab = open_tab("/dishes/hash")
  expect not tab.is_visible("Make this next")
  tab.visit("/dishes/grilled-cheese")
  tab.click("Make this next")
  expect tab.texts(css(".best h2")) == ["Grilled cheese sandwich"]
}
