import ./examples { february, tried }

const today = february(9)

test "a skill climbs a stage with each day that it goes well" {
  suppers = [
    tried(1, [:frying], :badly),
    tried(2, [:frying], :well),
    tried(5, [:frying], :well),
    tried(9, [:frying], :well),
  ]
  stages = List.filled_by(5, count => stage(suppers[..count], :frying))
  expect stages == [:untried, :tried, :shown, :taking_hold, :dependable]
  expect stage(suppers, :boiling) == :untried
}

test "successes on one day count once, even when they're written out of order" {
  suppers = [tried(2, [:oven], :well), tried(1, [:oven], :well), tried(2, [:oven], :well)]
  expect stage(suppers, :oven) == :taking_hold
}

test "a so-so supper shows the other skills only if he names the trouble" {
  expect shown_skills([tried(1, [:browning, :sauce], :so_so, trouble: :sauce)]) == [:browning]
  expect shown_skills([tried(1, [:browning, :sauce], :so_so)]).is_empty()
  expect shown_skills([tried(1, [:browning, :sauce], :badly, trouble: :sauce)]).is_empty()
}

test "two setbacks in a row ask for practice, and the skill stays dependable" {
  var suppers = List.filled_by(3, i => tried(i + 1, [:sauce], :well))
  suppers.push(tried(5, [:sauce], :badly))
  expect stage(suppers, :sauce) == :dependable and not wants_practice(suppers, :sauce, today)
  suppers.push(tried(6, [:sauce], :so_so, trouble: :sauce))
  expect stage(suppers, :sauce) == :dependable and wants_practice(suppers, :sauce, today)

  // A success that's written late doesn't count as the latest try.
  suppers.push(tried(4, [:sauce], :well))
  expect wants_practice(suppers, :sauce, today)
  suppers.push(tried(7, [:sauce], :well))
  expect not wants_practice(suppers, :sauce, today)
}

test "a skill isn't blamed for another's trouble, and one that's never been shown isn't practiced" {
  suppers = [
    tried(1, [:boiling], :well),
    tried(2, [:boiling, :sauce], :badly, trouble: :sauce),
    tried(3, [:boiling, :sauce], :badly, trouble: :sauce),
  ]
  expect not wants_practice(suppers, :boiling, today) and not wants_practice(suppers, :sauce, today)
}
