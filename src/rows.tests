fn stretch(left: Int, right: Int, combinations: [Size] = []) -> Footprint {
  Footprint { left, right, combinations: copy combinations }
}

test "sets share a row if one ends before the other starts" {
  expect pack([stretch(5, 9), stretch(0, 5), stretch(4, 6)]) == [0, 0, 1]
}

test "sets with a combination in common don't share a row, however far apart they are" {
  expect pack([stretch(0, 1, [7]), stretch(3, 4, [8]), stretch(6, 7, [7])]) == [0, 0, 1]
}

test "a row that ends where the last set starts still takes it, under a row that's full" {
  expect pack([stretch(0, 9), stretch(1, 5), stretch(5, 6), stretch(5, 6)]) == [0, 1, 1, 2]
}

type Small = Int where 0 <= it < 12

test "there are only as many rows as the most crowded spot needs" (drawn: List<(Small, Small)>) {
  sets = drawn.map(((left, length)) => stretch(left, left + length + 1))
  crowds = List.filled_by(24, x => sets.count(set => set.left <= x < set.right))
  expect crowds.max() == Set.of(pack(sets)).size
}
