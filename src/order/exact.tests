import ./samples {
  bar_count, bars_of, every_combination, fewest_bars, fewest_bars_led_by, in_set,
  starts_with_leaders, random_columns, slices, subset,
}

test "no order has fewer bars" {
  columns = random_columns(seed: each(0..8), count: each(0..=6), set_count: 5, chance: 0.5)
  focus: Int? = each(none, 0)
  order = best_order(Costs.new(slices(columns), focus))
  expect fewest_bars(columns, focus) == bar_count(columns, order)
}

test "the focus stays whole, even where that breaks several other sets" {
  // Sets 1 to 4 make a chain, and set 0 is at both of its ends.
  columns: List<List<Int>> = [[0, 1, 2], [1, 2, 3, 4], [3, 4, 0]]
  free = best_order(Costs.new(slices(columns), none))
  expect bars_of(0, columns, free) == 2 and bar_count(columns, free) == 6
  focused = best_order(Costs.new(slices(columns), 0))
  expect bars_of(0, columns, focused) == 1 and bar_count(columns, focused) == 7
}

test "whichever columns lead, they come first, and no such order has fewer bars" {
  columns = random_columns(seed: each(0..4), count: 5, set_count: 5, chance: 0.5)
  chosen = each(0..32)
  leaders = subset(5, at => has(chosen, at))
  order = best_order(Costs.led_by(slices(columns), leaders))
  expect starts_with_leaders(order, leaders)
  expect fewest_bars_led_by(columns, leaders) == bar_count(columns, order)
}

test "a tie goes to the earliest column, even if others lead" {
  columns: List<List<Int>> = [[0], [1], [2, 4], [3, 4]]
  expect best_order(Costs.led_by(slices(columns), in_set(4, columns))) == [2, 3, 0, 1]
}

test "all the combinations of four sets take eight bars" {
  columns = every_combination(4)
  expect bar_count(columns, best_order(Costs.new(slices(columns), none))) == 8
}

test "sets past the first 64 count too" {
  columns = random_columns(seed: each(0..3), count: 5, set_count: 150, chance: 0.4)
  order = best_order(Costs.new(slices(columns), none))
  expect fewest_bars(columns, none) == bar_count(columns, order)
}
