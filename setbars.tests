fn named(text: Str, items: [Int], width: Size = 10, height: Size = 10) -> NamedSet<Int> {
  NamedSet { name: Name { text, width, height }, items: copy items }
}

fn numbers(from: Int, to: Int) -> List<Int> { List.filled_by(to - from, at => from + at) }

test "items with the same sets share a column" {
  chart = layout([named("a", [1, 2, 3, 4]), named("b", [4])], 98)
  expect chart.columns == [
    Column { sets: [0], items: [1, 2, 3], x: 0, width: 73, is_widened: false },
    Column { sets: [0, 1], items: [4], x: 75, width: 23, is_widened: false },
  ]

  expect chart.omitted.is_empty()
}

test "items can be of any type that can be a key" {
  name = Name { text: "pets", width: 20, height: 10 }
  pets = NamedSet<(Text, Int)> { name, items: [("cat", 1), ("cat", 2), ("cat", 1)] }
  expect layout([pets], 100).shown_count() == 2
}

fn large_to_small() -> List<NamedSet<Int>> {
  [named("a", numbers(0, 5)), named("b", numbers(5, 9)), named("c", [9, 10]), named("d", [11])]
}

test "the smallest combinations are omitted when there's no room" {
  chart = layout(large_to_small(), 10)
  expect chart.omitted.map(each => (each.sets, each.items)) == [([2], [9, 10]), ([3], [11])]
  expect chart.shown_count() == 9 and chart.omitted_count() == 3
}

test "the focus keeps a column, however small it is" {
  chart = layout(large_to_small(), 10, Options { focus: 3 })
  expect chart.omitted.map(each => each.sets) == [[1], [2]]
}

test "a focus has to be one of the sets" {
  focus = each(-1, 4)
  expect layout(large_to_small(), 100, Options { focus }) fails :no_such_focus(focus)
}

test "the width has to hold a column, and each name that might be drawn" {
  expect layout([named("a", [1], width: 0)], 3) fails :too_narrow(4)
  sets = [named("a", [1], width: 30), named("empty", [], width: 99)]
  expect layout(sets, 29) fails :too_narrow(30)
  expect layout(sets, 30).columns.size == 1
}
