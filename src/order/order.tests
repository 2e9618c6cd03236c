import ./samples {
  bar_count, bars_of, fewest_bars, in_set, starts_with_leaders, random_columns, shuffled_stretches,
  slices,
}

test "ordering each island by itself still gives the fewest bars" {
  columns = random_columns(seed: each(0..12), count: 6, set_count: 9, chance: 0.15)
  focus: Int? = each(none, 2)
  expect fewest_bars(columns, focus)
    == bar_count(columns, propose(slices(columns), focus, focus_first: false))
}

type SetNumber = Int where 0 <= it < 8
type Memberships = List<List<SetNumber>> where it.size <= 10

test "ordering each tangle by itself still gives the fewest bars" (
  drawn: Memberships,
  focus: SetNumber?,
) {
  columns = drawn.map(sets => Set.of(sets.map(set => Int(set))).keys())
  order = order_by_tangles(slices(columns), focus)
  best = exact.best_order(Costs.new(slices(columns), focus))
  expect bar_count(columns, order) == bar_count(columns, best)
  if focus is some(set) { expect bars_of(set, columns, order) <= 1 }
}

test "ordering each tangle by itself gives the fewest bars with the focus first too" (
  drawn: Memberships,
  focus: SetNumber,
) {
  columns = drawn.map(sets => Set.of(sets.map(set => Int(set))).keys())
  leads = in_set(focus, columns)
  order = order_by_tangles(slices(columns), focus, leads)
  best = exact.best_order(Costs.led_by(slices(columns), leads))
  expect starts_with_leaders(order, leads)
  expect bar_count(columns, order) == bar_count(columns, best)
}

test "the focus is first, whatever else is in the blocks that it lies within" {
  // Within set 0 are a chain of sets 1 to 3, and a column by itself. Within set 2 are sets 4 and 5,
  // with two columns each, and set 6 with one.
  columns: List<List<Int>> = [
    [0],
    [0, 1],
    [0, 1, 2],
    [0, 2],
    [0, 2, 4],
    [0, 2, 4, 7],
    [0, 2, 5],
    [0, 2, 5, 8],
    [0, 2, 6],
    [0, 2, 3],
    [0, 3],
  ]

  focus = each(0..=8)
  leads = in_set(focus, columns)
  order = order_by_tangles(slices(columns), focus, leads)
  expect starts_with_leaders(order, leads)
  expect bar_count(columns, order) == if focus is 0 | 1 | 3 { 9 } else { 10 }
}

test "inside the focus, columns by themselves follow the tangles, except for the smallest of all" {
  // Set 0 has everything. Within it are set 1, the smaller set 2, and the last column by itself.
  columns: List<List<Int>> = [[0, 2], [0, 2, 3], [0, 1], [0, 1, 4], [0, 1, 5], [0]]
  expect order_by_tangles(slices(columns), 0, in_set(0, columns)) == [2, 3, 4, 5, 0, 1]
  expect order_by_tangles(slices(columns), 0) == [5, 2, 3, 4, 0, 1]
}

test "tangles that break no set get the fewest bars with any focus first" {
  columns = shuffled_stretches(seed: each(0..20), length: 12, set_count: 10)
  for focus in Set.of(columns.flatten()) {
    leads = in_set(focus, columns)
    order = order_by_tangles(slices(columns), focus, leads)
    best = exact.best_order(Costs.led_by(slices(columns), leads))
    expect starts_with_leaders(order, leads)
    expect bar_count(columns, order) == bar_count(columns, best)
  }
}

test "an island is never put inside a gap of another" {
  // Three sets that meet in pairs can't all be unbroken, so set 3 could go in the gap for free.
  columns: List<List<Int>> = [[0, 1], [3], [1, 2], [0, 2]]
  expect propose(slices(columns), none, focus_first: false)[3] == 1
}

// If this failed, `gather` would hide it, at the price of more bars.
test "the proposed order already has the focus in one piece" {
  columns = random_columns(seed: each(0..3), count: each(10, 30), set_count: 8, chance: 0.4)
  expect bars_of(1, columns, propose(slices(columns), 1, focus_first: false)) == 1
}

test "the proposed order already has the focus first, if that's asked for" {
  columns =
    random_columns(seed: each(0..3), count: each(10, 30), set_count: 30, chance: each(0.05, 0.4))
  focus = columns[each(0, 9)][0]
  expect starts_with_leaders(
    propose(slices(columns), focus, focus_first: true),
    in_set(focus, columns),
  )
}

test "a broken set is gathered at its first column, or at the start" {
  memberships: List<List<Int>> = [[1], [0, 1], [2], [0], [3], [0, 2]]
  var columns = memberships.map(sets => Combination<Int> { sets, items: [] })
  gather(edit columns, 0)
  expect columns.map(column => column.sets) == [[1], [0, 1], [0], [0, 2], [2], [3]]
  gather(edit columns, 0, to_start: true)
  expect columns.map(column => column.sets) == [[0, 1], [0], [0, 2], [1], [2], [3]]
}

test "no set is broken if none has to be, however many columns there are" {
  columns = shuffled_stretches(seed: each(0..3), length: 600, set_count: 400)
  expect bar_count(columns, propose(slices(columns), 7, focus_first: false)) == 400
}
