import test_tabs { css, open_tab, wait }
import ./visits { cooked, open_diary, reload_and_write_down }

with test_tabs

test "he picks a dish that he misses, and its first step is suggested" {
  tab = open_tab("/")
  tab.click("Choose a dish")
  tab.click("Cheese and onion pie")
  expect tab.texts(css(".ahead h2, .ahead p")) == [
    "Ham and cheese salad",
    "Adds one skill: chopping.",
    "Baked potato with cheese",
    "Adds one skill: using the oven.",
    "Cheese and onion pie",
    "Adds one skill: making pastry.",
  ]
  tab.click("Today")
  expect tab.texts(css(".best h2, .reason, .how-far")) == [
    "Ham and cheese salad",
    "This is your next step toward the dish you miss.",
    "2 easier dishes to go, and then you'll be ready to try it.",
  ]
  expect tab.count(css(".plates .dish-picture")) == 3
}

test "the path shows what's behind him, and his note on a step that went wrong" {
  suppers = [
    cooked(6, "chopped-salad"),
    cooked(2, "hash"),
    cooked(7, "baked-potato", outcome: :badly, note: "Still hard"),
    cooked(8, "baked-potato", outcome: :so_so),
  ]
  tab = open_diary("/path", suppers, missed_id: "cheese-pie")
  expect tab.texts(css(".taken h2, .taken p"))
    == ["Corned beef hash", "Your first success at chopping, on Feb 2, 2027."]
  expect tab.texts(css(".is-next h2, .is-next blockquote"))
    == ["Baked potato with cheese", "Still hard"]
  tab.click("Choose another dish")
  expect tab.is_visible("Baked potato with cheese") and not tab.is_visible("Corned beef hash")
  tab.click("None for now")
  expect tab.texts(css("h1")) == ["Is there a dish you miss?"] and tab.address() == "/path"
}

test "cooking what's suggested each day gets him from nothing to the dish that he misses" {
  set_time_limit(120s)
  tab = open_diary("/", [], missed_id: "beef-stew")
  var eaten = List<Text>()
  for day in 0..6 {
    if day > 0 { wait(24h) }
    name = tab.texts(css(".best h2"))[0]
    reload_and_write_down(tab, name, "Went well")
    eaten.push(name)
  }

  // The egg is a breather, since the pork chop leaves three skills shown but not dependable.
  expect eaten == [
    "Ham and cheese salad",
    "Tomato soup",
    "Corned beef hash",
    "Pork chop with apples",
    "Fried egg on toast",
    "Beef stew",
  ]
  expect tab.has_text(css(".how-far"), "You made it yourself on March 6, 2027")
  expect tab.has_text(css(".tonight"), "the dish you missed")
  tab.click("See the path")
  expect tab.count(css(".ahead")) == 0
}

test "once the dish that he misses is within reach, he's told that he's ready" {
  tab = open_diary(
    "/",
    [cooked(1, "chopped-salad"), cooked(2, "baked-potato")],
    missed_id: "cheese-pie",
  )
  expect tab.texts(css(".best h2, .reason, .lesson strong, .how-far")) == [
    "Cheese and onion pie",
    "This is the one you've been working toward. You're ready to try it.",
    "One new skill: making pastry.",
    "You're ready to try it.",
  ]
}

test "a missed dish that went wrong is still ahead, even with nothing new in it" {
  suppers = [cooked(1, "pancakes"), cooked(2, "omelet", outcome: :badly, note: "It stuck")]
  tab = open_diary("/path", suppers, missed_id: "omelet")
  expect tab.texts(css(".how-far, .ahead h2, .ahead p, blockquote"))
    == ["You're ready to try it.", "Cheese omelet", "Nothing new to learn.", "It stuck"]
}

test "one big Sunday dish isn't offered as the easier way to another" {
  suppers = [cooked(1, "cheese-pie"), cooked(2, "pork-chop")]
  tab = open_diary("/path", suppers, missed_id: "pot-roast")
  expect tab.texts(css(".how-far, .ahead h2")) == [
    "1 easier dish to go, and then you'll be ready to try it.",
    "Chicken cooked in cider",
    "Pot roast with gravy",
  ]
}
