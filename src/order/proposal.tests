import ./samples {
  bar_count, bars_of, fewest_bars, in_set, starts_with_leaders, random_columns, shuffled_stretches,
  slices,
}

fn by_islands(columns: [List<Int>], focus: Int?, focus_first: Bool = false) -> List<Int> {
  order_by_islands(Puzzle.new(slices(columns), focus, focus_first))
}

test "ordering each island by itself still gives the fewest bars" {
  columns = random_columns(seed: each(0..12), count: 6, set_count: 9, chance: 0.15)
  focus: Int? = each(none, 2)
  expect fewest_bars(columns, focus) == bar_count(columns, by_islands(columns, focus))
}

test "an island is never put inside a gap of another" {
  // Three sets that meet in pairs can't all be unbroken, so set 3 could go in the gap for free.
  columns: List<List<Int>> = [[0, 1], [3], [1, 2], [0, 2]]
  expect by_islands(columns, none)[3] == 1
}

// If this failed, `gather` would hide it, at the price of more bars.
test "the proposed order already has the focus in one piece" {
  columns = random_columns(seed: each(0..3), count: each(10, 30), set_count: 8, chance: 0.4)
  expect bars_of(1, columns, by_islands(columns, 1)) == 1
}

test "the proposed order already has the focus first, if that's asked for" {
  columns =
    random_columns(seed: each(0..3), count: each(10, 30), set_count: 30, chance: each(0.05, 0.4))
  focus = columns[each(0, 9)][0]
  expect starts_with_leaders(by_islands(columns, focus, focus_first: true), in_set(focus, columns))
}

test "no set is broken if none has to be, however many columns there are" {
  columns = shuffled_stretches(seed: each(0..3), length: 600, set_count: 400)
  expect bar_count(columns, by_islands(columns, 7)) == 400
}
