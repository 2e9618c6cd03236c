fn runs(set: Int, columns: [List<Int>]) -> List<(Int, Int)> {
  runs_by_set(columns.map(sets => sets[..]), 4)[set].map(run => (run.first, run.last))
}

test "a run ends at the first column that the set isn't in" {
  columns: List<List<Int>> = [[0], [0, 1], [1], [0, 1, 2], [2], [0, 2]]
  expect runs(0, columns) == [(0, 1), (3, 3), (5, 5)]
  expect runs(1, columns) == [(1, 3)]
  expect runs(2, columns) == [(3, 5)]
  expect runs(3, columns).is_empty()
}
