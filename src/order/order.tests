test "a broken set is gathered at its first column, or at the start" {
  memberships: List<List<Int>> = [[1], [0, 1], [2], [0], [3], [0, 2]]
  var columns = memberships.map(sets => Combination<Int> { sets, items: [] })
  gather(edit columns, 0, to_start: false)
  expect columns.map(column => column.sets) == [[1], [0, 1], [0], [0, 2], [2], [3]]
  gather(edit columns, 0, to_start: true)
  expect columns.map(column => column.sets) == [[0, 1], [0], [0, 2], [1], [2], [3]]
}
