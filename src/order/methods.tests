import ./samples { bar_count, bars_of, in_set, shuffled_stretches, slices, starts_with_leaders }

fn by_tangles(columns: [List<Int>], focus: Int?, leaders: BitSet) -> List<Int> {
  order_by_tangles(Puzzle { columns: slices(columns), focus, leaders })
}

type SetNumber = Int where 0 <= it < 8
type Memberships = List<List<SetNumber>> where it.size <= 10

test "ordering each tangle by itself still gives the fewest bars" (
  drawn: Memberships,
  focus: SetNumber?,
) {
  columns = drawn.map(sets => Set.of(sets.map(set => Int(set))).keys())
  order = by_tangles(columns, focus, BitSet.new())
  best = exact.best_order(Costs.new(slices(columns), focus))
  expect bar_count(columns, order) == bar_count(columns, best)
  if focus is some(set) { expect bars_of(set, columns, order) <= 1 }
}

test "ordering each tangle by itself gives the fewest bars with the focus first too" (
  drawn: Memberships,
  focus: SetNumber,
) {
  columns = drawn.map(sets => Set.of(sets.map(set => Int(set))).keys())
  leaders = in_set(focus, columns)
  order = by_tangles(columns, focus, leaders)
  best = exact.best_order(Costs.led_by(slices(columns), leaders))
  expect starts_with_leaders(order, leaders)
  expect bar_count(columns, order) == bar_count(columns, best)
}

test "the focus is first, whatever else is in the blocks that it lies within" {
  // Within set 0 are a chain of sets 1 to 3, and a column by itself. Within set 2 are sets 4 and 5,
  // with two columns each, and set 6 with one.
  columns: List<List<Int>> = [
    [0],
    [0, 1],
    [0, 1, 2],
    [0, 2],
    [0, 2, 4],
    [0, 2, 4, 7],
    [0, 2, 5],
    [0, 2, 5, 8],
    [0, 2, 6],
    [0, 2, 3],
    [0, 3],
  ]

  focus = each(0..=8)
  leaders = in_set(focus, columns)
  order = by_tangles(columns, focus, leaders)
  expect starts_with_leaders(order, leaders)
  expect bar_count(columns, order) == if focus is 0 | 1 | 3 { 9 } else { 10 }
}

test "inside the focus, columns by themselves follow the tangles, except for the smallest of all" {
  // Set 0 has everything. Within it are set 1, the smaller set 2, and the last column by itself.
  columns: List<List<Int>> = [[0, 2], [0, 2, 3], [0, 1], [0, 1, 4], [0, 1, 5], [0]]
  expect by_tangles(columns, 0, in_set(0, columns)) == [2, 3, 4, 5, 0, 1]
  expect by_tangles(columns, 0, BitSet.new()) == [5, 2, 3, 4, 0, 1]
}

test "tangles that break no set get the fewest bars with any focus first" {
  columns = shuffled_stretches(seed: each(0..20), length: 12, set_count: 10)
  for focus in Set.of(columns.flatten()) {
    leaders = in_set(focus, columns)
    order = by_tangles(columns, focus, leaders)
    best = exact.best_order(Costs.led_by(slices(columns), leaders))
    expect starts_with_leaders(order, leaders)
    expect bar_count(columns, order) == bar_count(columns, best)
  }
}
