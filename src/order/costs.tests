import ./samples { random_columns, slices }

test "the bar ends between two columns are the sets that just one has, with a table or without" {
  set_count = each(70, 2 * min_sets_for_table)
  columns = random_columns(seed: 0, count: 6, set_count, chance: 0.4)
  costs = Costs.new(slices(columns), none)
  expect costs.known_ends.is_empty() == (set_count == 70)

  with_margin = columns.map(sets => Set.of(sets)) + [Set<Int>()]
  for a, left in with_margin {
    for b, right in with_margin {
      expect costs.bar_ends(a, b) == left.difference(right).size + right.difference(left).size
    }
  }
}
