import ./examples { dish_of, made }

test "the blame is dropped if another tab has changed the dish, or said that it went well" {
  stew = dish_of("stew", [:browning, :sauce])
  opened = made(1, stew, outcome: :so_so)
  elsewhere = each(made(1, stew), Supper {
    ..opened,
    dish_id: "hash",
    dish_name: "Hash",
    skills: [:chopping, :frying],
  })

  var current = Diary()
  current.write(elsewhere, elsewhere.day)
  expect supper_for(current, opened, Supper { ..opened, trouble: :sauce }) == elsewhere
}
