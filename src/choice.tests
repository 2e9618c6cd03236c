import ../setbars { Name }
import ./grouping

// The sets and the items of each combination, in the order in which they're taken.
fn queue(memberships: [List<Int>], focus: Int?) -> List<(List<Int>, List<Int>)> {
  sets = memberships.map(items => NamedSet { name: Name { text: "", width: 0, height: 0 }, items })
  ruler = Ruler { width: 100, min_column_width: 1, column_gap: 0 }
  choose(grouping.combinations(sets), sets, ruler, Options { focus }).shown
    .map(each => (each.sets, each.items))
}

test "the largest combination is taken first, and those of one size by lot" {
  expect queue([[1], [2, 3]], none) == [([1], [2, 3]), ([0], [1])]
  expect queue([[1, 2, 3, 4], [2, 3, 5]], none) == [([0], [1, 4]), ([0, 1], [2, 3]), ([1], [5])]
  expect queue([[7, 8, 7], [7, 7]], none) == [([0], [8]), ([0, 1], [7])]
}

test "the focus's largest combination goes ahead of larger ones, but its others don't" {
  expect queue([[1, 2, 3, 4], [4, 5, 6]], 1) == [([1], [5, 6]), ([0], [1, 2, 3]), ([0, 1], [4])]
}
