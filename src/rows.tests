// Packs sets that have the given lefts and rights, and have no combination in common.
fn pack_apart(stretches: [(Int, Int)]) -> List<Int> {
  own = List.filled_by(stretches.size, at => [Size(at)])
  pack(List.filled_by(stretches.size, at => stretch(stretches[at].0, stretches[at].1, own[at])))
}

fn stretch(left: Int, right: Int, combinations: [Size]) -> Footprint {
  Footprint { left, right, combinations }
}

test "sets share a row if one ends before the other starts" {
  expect pack_apart([(5, 9), (0, 5), (4, 6)]) == [0, 0, 1]
}

test "sets with a combination in common don't share a row, however far apart they are" {
  expect pack([stretch(0, 1, [7]), stretch(3, 4, [8]), stretch(6, 7, [7])]) == [0, 0, 1]
}

test "a set that's kept out of each row by another combination takes the first that has none" {
  sets = [stretch(0, 2, [1]), stretch(1, 2, [2]), stretch(1, 2, [3]), stretch(5, 6, [0, 1, 2])]
  expect pack(sets) == [0, 1, 2, 2]
}

test "a row that ends where the last set starts still takes it, under a row that's full" {
  expect pack_apart([(0, 9), (1, 5), (5, 6), (5, 6)]) == [0, 1, 1, 2]
}

type Small = Int where 0 <= it < 12

test "there are only as many rows as the most crowded spot needs" (drawn: List<(Small, Small)>) {
  sets = drawn.map(((left, length)) => (Int(left), left + length + 1))
  crowds = List.filled_by(24, x => sets.count(((left, right)) => left <= x < right))
  expect crowds.max() == Set.of(pack_apart(sets)).size
}
