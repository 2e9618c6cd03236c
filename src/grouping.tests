import ../setbars { Name }

fn grouped(sets: [List<Int>]) -> List<(List<Int>, List<Int>)> {
  name = Name { text: "", width: 0, height: 0 }
  combinations(sets.map(items => NamedSet { name, items })).map(each => (each.sets, each.items))
}

test "items with the same sets go together" {
  expect grouped([[1, 2, 3, 4], [2, 3, 5]]) == [([0], [1, 4]), ([0, 1], [2, 3]), ([1], [5])]
}

test "an item that's listed twice in a set counts once" {
  expect grouped([[7, 8, 7], [7, 7]]) == [([0, 1], [7]), ([0], [8])]
}

test "empty sets are in no combination" {
  expect grouped([]).is_empty()
  expect grouped([[], [1], []]) == [([1], [1])]
}

type FewItems = Int where 0 <= it < 8

test "each item is in one combination, which names just its sets" (drawn: List<List<FewItems>>) {
  sets = drawn.map(items => items.map(item => Int(item)))
  groups = grouped(sets)
  expect groups.flat_map(group => group.1).sorted() == Set.of(sets.flatten()).keys().sorted()
  expect Set.of(groups.map(group => group.0)).size == groups.size
  for (owners, items) in groups {
    for set, members in sets {
      expect items.all(item => members.has(item) == owners.has(set))
    }
  }
}
