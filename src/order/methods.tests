import ./samples { bar_count, bars_of, in_set, shuffled_stretches, slices, starts_with_leaders }

type SetNumber = Int where 0 <= it < 8
type Memberships = List<List<SetNumber>> where it.size <= 10

test "ordering each tangle by itself still gives the fewest bars" (
  drawn: Memberships,
  focus: SetNumber?,
) {
  columns = drawn.map(sets => Set.of(sets.map(set => Int(set))).keys())
  order = order_by_tangles(slices(columns), focus, columns.map(_ => false))
  best = exact.best_order(Costs.new(slices(columns), focus))
  expect bar_count(columns, order) == bar_count(columns, best)
  if focus is some(set) { expect bars_of(set, columns, order) <= 1 }
}

test "ordering each tangle by itself gives the fewest bars with the focus first too" (
  drawn: Memberships,
  focus: SetNumber,
) {
  columns = drawn.map(sets => Set.of(sets.map(set => Int(set))).keys())
  leads = in_set(focus, columns)
  order = order_by_tangles(slices(columns), focus, leads)
  best = exact.best_order(Costs.led_by(slices(columns), leads))
  expect starts_with_leaders(order, leads)
  expect bar_count(columns, order) == bar_count(columns, best)
}

test "the focus is first, whatever else is in the blocks that it lies within" {
  // Within set 0 are a chain of sets 1 to 3, and a column by itself. Within set 2 are sets 4 and 5,
  // with two columns each, and set 6 with one.
  columns: List<List<Int>> = [
    [0],
    [0, 1],
    [0, 1, 2],
    [0, 2],
    [0, 2, 4],
    [0, 2, 4, 7],
    [0, 2, 5],
    [0, 2, 5, 8],
    [0, 2, 6],
    [0, 2, 3],
    [0, 3],
  ]

  focus = each(0..=8)
  leads = in_set(focus, columns)
  order = order_by_tangles(slices(columns), focus, leads)
  expect starts_with_leaders(order, leads)
  expect bar_count(columns, order) == if focus is 0 | 1 | 3 { 9 } else { 10 }
}

test "inside the focus, columns by themselves follow the tangles, except for the smallest of all" {
  // Set 0 has everything. Within it are set 1, the smaller set 2, and the last column by itself.
  columns: List<List<Int>> = [[0, 2], [0, 2, 3], [0, 1], [0, 1, 4], [0, 1, 5], [0]]
  expect order_by_tangles(slices(columns), 0, in_set(0, columns)) == [2, 3, 4, 5, 0, 1]
  expect order_by_tangles(slices(columns), 0, columns.map(_ => false)) == [5, 2, 3, 4, 0, 1]
}

test "tangles that break no set get the fewest bars with any focus first" {
  columns = shuffled_stretches(seed: each(0..20), length: 12, set_count: 10)
  for focus in Set.of(columns.flatten()) {
    leads = in_set(focus, columns)
    order = order_by_tangles(slices(columns), focus, leads)
    best = exact.best_order(Costs.led_by(slices(columns), leads))
    expect starts_with_leaders(order, leads)
    expect bar_count(columns, order) == bar_count(columns, best)
  }
}
