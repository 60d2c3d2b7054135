import ./examples { dish_of, february, made }

test "the last note is from the latest day, whenever it was written" {
  soup = dish_of("soup", [])
  suppers = [
    made(5, soup, note: "Less salt"),
    made(5, soup, note: "Much less salt"),
    made(2, soup, note: "More salt"),
    made(8, soup),
    made(9, dish_of("toast", []), note: "Watch it"),
  ]
  expect last_noted(suppers, [], "soup", february(9))?.note == "Much less salt"
  expect last_noted(suppers, [], "stew", february(9)) is none
  expect last_time(suppers, "soup", february(9))?.day == february(8)
  expect newest_first(suppers).map(supper => supper.note)
    == ["Watch it", "", "Much less salt", "Less salt", "More salt"]
}

test "a note that's dated after today shows only until he writes another" {
  soup = dish_of("soup", [:simmering])
  var suppers = [made(1, soup, note: "Old"), made(20, soup, note: "Misdated"), made(4, soup)].list()
  expect last_noted(suppers, [], "soup", february(5))?.note == "Misdated"
  suppers.push(made(5, soup, note: "Tonight"))
  expect last_noted(suppers, [], "soup", february(each(5, 19)))?.note == "Tonight"
}

test "a dish first went well on the earliest day that it did" {
  soup = dish_of("soup", [])
  suppers = [made(1, soup, outcome: :so_so), made(6, soup), made(4, soup)]
  expect first_went_well(suppers, "soup") == february(4)
  expect first_went_well(suppers[..1], "soup") is none
}
