import ./exact
import ./samples {
  bar_count, bars_of, every_combination, in_set, starts_with_leaders, random_columns, slices,
}

test "the search does as well as the exact method on small samples" {
  columns = random_columns(seed: each(0..5), count: each(4, 7, 12), set_count: 6, chance: 0.4)
  costs = Costs.new(slices(columns), each(none, 0))
  expect bar_count(columns, good_order(costs)) == bar_count(columns, exact.best_order(costs))
}

test "the search does as well as the exact method when some columns lead" {
  columns = random_columns(seed: each(0..5), count: each(4, 7, 12), set_count: 6, chance: 0.4)
  leaders = each(in_set(0, columns), BitSet.of([2]))
  order = good_order_led_by(slices(columns), none, leaders)
  best = exact.best_order(Costs.led_by(slices(columns), leaders))
  expect starts_with_leaders(order, leaders)
  expect bar_count(columns, order) == bar_count(columns, best)
}

test "all the combinations of six sets take 32 bars" {
  columns = every_combination(6)
  expect bar_count(columns, good_order(Costs.new(slices(columns), none))) == 32
}

test "the search never breaks the focus" {
  columns = random_columns(seed: each(0..3), count: 40, set_count: 30, chance: each(0.1, 0.5))
  expect bars_of(3, columns, good_order(Costs.new(slices(columns), 3))) == 1
}

test "the search always starts with the columns that lead" {
  columns = random_columns(seed: each(0..3), count: 40, set_count: 30, chance: each(0.1, 0.5))
  leaders = in_set(3, columns)
  expect starts_with_leaders(good_order_led_by(slices(columns), 3, leaders), leaders)
}
