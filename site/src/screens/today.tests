import test_tabs { css, open_tab, role }
import ../rules/supper { Supper }
import ./dish_names { eggs, salad, spaghetti }
import ./visits { cooked, open_diary, reload_and_write_down }

with test_tabs

test "the first visit suggests three dishes, with one skill each" {
  tab = open_tab("/")
  expect tab.texts(css(".best h2, .other h3"))
    == ["Boiled eggs and toast", "Buttered spaghetti", "Ham and cheese salad"]
  expect tab.texts(css(".lesson strong, .other p"))
    == ["One new skill: boiling.", "One new skill: boiling.", "One new skill: chopping."]
  expect tab.attribute(css(".best .dish-picture"), "data-picture") == "boiled_eggs"
}

// This is README.md's example.
test "from the first suggestion, through writing it down, to tomorrow's" {
  tab = open_tab("/")
  expect tab.texts(css(".best h2, .reason")) == [eggs, "A good place to start."]
  tab.click("Write down a supper")
  tab.click(role(:radio, eggs))
  tab.click("Went well")
  tab.type("A note for next time", "Ten minutes is right")
  tab.click("Save in the diary")
  expect tab.texts(css(".tonight p, .tonight li")) == [
    "Today: Boiled eggs and toast. That's a good supper, and you made it.",
    "Boiling went right for the first time.",
  ]
  expect tab.texts(css(".best :is(.eyebrow, h2), .lesson strong"))
    == ["For tomorrow", salad, "One new skill: chopping."]
}

test "a note outlasts the five tries that its page lists, and each suggestion says why" {
  first = cooked(1, "boiled-eggs", note: "Ten minutes is right")
  later = List.filled_by(5, i => cooked(2 + i, "boiled-eggs"))
  tab = open_diary("/dishes/boiled-eggs", [first] + later)
  expect tab.texts(css("blockquote")) == ["Ten minutes is right"]
  expect tab.texts(css(".recent, time"))
    == ["When you last made it", "Sat 6", "Fri 5", "Thu 4", "Wed 3", "Tue 2"]
  tab.click("Today")
  expect tab.texts(css(".best h2, .reason, .other :is(h3, .muted), blockquote")) == [
    salad,
    "This is just one step further.",
    spaghetti,
    "A new dish, made with skills you can depend on.",
    eggs,
    "You've made this before, and you can depend on every skill in it.",
    "Ten minutes is right",
  ]
}

test "a suggested repeat has his last note beside it" {
  tab = open_diary("/", [
    cooked(3, "fried-egg", note: "Use the lid"),
    cooked(1, "fried-egg", note: "Less heat"),
    cooked(5, "fried-egg"),
    cooked(28, "omelet", outcome: :badly, note: "It stuck"),
  ])
  expect tab.texts(css(".best h2")) == ["Fried egg on toast"]
  expect tab.has_text(css(".reason"), "off night") and tab.count(css(".lesson")) == 0
  expect tab.texts(css(".best figcaption, .best blockquote"))
    == ["Your note from Feb 3, 2027", "Use the lid"]

  // The note follows the dish when it drops to second place.
  tab.click("Make this instead: Boiled eggs and toast")
  expect tab.texts(css(".other blockquote")) == ["Use the lid"]
  expect tab.count(css(".best blockquote")) == 0
}

test "a supper that's already dated next year hides neither tonight's note nor his choice" {
  failed = cooked(1, "fried-egg", outcome: :badly, note: "Misdated")
  next_year = failed.day.plus_days(365) else panic("there's a next year")
  tab = open_diary("/", [Supper { ..failed, day: next_year }], missed_id: "omelet")
  reload_and_write_down(tab, "Fried egg on toast", "So-so", note: "Use the lid")
  tab.click("Path")
  expect tab.texts(css(".is-next h2, blockquote")) == ["Fried egg on toast", "Use the lid"]
  tab.click("Fried egg on toast")
  expect tab.texts(css("blockquote")) == ["Use the lid"]
  tab.click("Make this next")
  expect tab.texts(css(".best h2, .best blockquote")) == ["Fried egg on toast", "Use the lid"]
}

test "the dish that he picks is still there after a reload" {
  tab = open_tab("/")
  tab.click("Make this instead: Ham and cheese salad")
  expect tab.is_focused(css(".best"))
  tab.reload()
  expect tab.texts(css(".best h2")) == ["Ham and cheese salad"]
}

test "a double click doesn't swap the dishes back" {
  tab = open_tab("/")
  tab.resize(1280, 1200)
  tab.double_click("Make this instead: Buttered spaghetti")
  expect tab.texts(css(".best h2")) == ["Buttered spaghetti"]
}

test "a supper that's dated next year doesn't pass for last night's" {
  failed = cooked(1, "fried-egg", outcome: :badly)
  misdated = Supper { ..failed, day: failed.day.plus_days(365) else panic("there's a next year") }
  tab = open_diary("/", [misdated], missed_id: "omelet")
  expect tab.texts(css(".best h2, .reason"))
    == ["Fried egg on toast", "This is your next step toward the dish you miss."]

  later = open_diary("/", [
    cooked(1, "boiled-eggs"),
    Supper { ..misdated, outcome: :so_so },
    cooked(28, "macaroni", outcome: :badly),
  ])
  expect later.has_text(css(".reason"), "off night")
}

test "a dish that he chose for tomorrow, and then made tonight, isn't suggested for tomorrow" {
  tab = open_tab("/")
  reload_and_write_down(tab, "Boiled eggs and toast", "Went well")
  tab.click("Make this instead: Buttered spaghetti")
  reload_and_write_down(tab, "Buttered spaghetti", "Went well")
  expect tab.texts(css(".best .eyebrow, .best h2")) == ["For tomorrow", "Ham and cheese salad"]
}

const sandwich_troubles = [
  cooked(20, "boiled-eggs"),
  cooked(21, "fried-egg"),
  cooked(22, "grilled-cheese", outcome: :badly),
  cooked(23, "grilled-cheese", outcome: :badly),
]

test "after a bad night comes a dish that went well, then practice, and then the path" {
  tab = open_diary("/", sandwich_troubles, missed_id: "shepherds-pie")
  expect tab.texts(css(".best h2, .other h3"))
    == ["Boiled eggs and toast", "Grilled cheese sandwich", "Ham and cheese salad"]
}

test "after a good night, practice comes before the path" {
  tab = open_diary(
    "/",
    sandwich_troubles.list() + [cooked(24, "boiled-eggs")],
    missed_id: "shepherds-pie",
  )
  expect tab.texts(css(".best h2, .other h3"))[..2]
    == ["Fried egg on toast", "Ham and cheese salad"]
  expect tab.has_text(css(".reason"), "practice")
    and tab.has_text(css(".other"), "Next on your path.")
}
