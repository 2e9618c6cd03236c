import ./test/inputs { named, numbers, set_of }
import ./tests/charts { bar_counts, bar_total, rows_of }

test "items with the same sets share a column" {
  chart = layout([named("a", [1, 2, 3, 4]), named("b", [4])], 98, 500)
  expect chart.columns == [
    Column { sets: [0], items: [1, 2, 3], x: 0, width: 73, is_widened: false },
    Column { sets: [0, 1], items: [4], x: 75, width: 23, is_widened: false },
  ]

  expect chart.omitted.is_empty()
}

test "items can be of any type that can be a key" {
  name = Name { text: "pets", width: 20, height: 10 }
  pets = NamedSet<(Text, Int)> { name, items: [("cat", 1), ("cat", 2), ("cat", 1)] }
  expect layout([pets], 100, 500).shown_count() == 2
}

fn large_to_small() -> List<NamedSet<Int>> {
  [named("a", numbers(0, 4)), named("b", numbers(5, 8)), named("c", [9, 10]), named("d", [11])]
}

test "the smallest combinations are omitted when there's no room" {
  chart = layout(large_to_small(), 10, 500)
  expect chart.omitted.map(each => (each.sets, each.items)) == [([2], [9, 10]), ([3], [11])]
  expect chart.shown_count() == 9 and chart.omitted_count() == 3
}

test "a long tail is cut where it would take half of a large column's room, or else where it ends" {
  sets = [named("most", numbers(100, 9_999))] + List.filled_by(100, at => named("one", [at]))
  expect layout(sets, 598, 500).columns.size == 51
  expect layout(sets, 598, 500, Options { keep_scale: false }).columns.size == 100
  expect layout(sets, 604, 500, Options { keep_scale: false }).omitted.is_empty()
}

test "the focus keeps a column, however small it is" {
  chart = layout(large_to_small(), 10, 500, Options { focus: 3 })
  expect chart.omitted.map(each => each.sets) == [[1], [2]]
}

test "a focus has to be one of the sets" {
  focus = each(-1, 4)
  expect layout(large_to_small(), 100, 500, Options { focus }) fails :no_such_focus(focus)
}

test "the width has to hold a column, and each name that might be drawn" {
  expect layout([named("a", [1], width: 0)], 3, 500) fails :too_narrow(4)
  sets = [named("a", [1], width: 30), named("empty", [], width: 99)]
  expect layout(sets, 29, 500) fails :too_narrow(30)
  expect layout(sets, 30, 500).columns.size == 1
}

test "a name that wouldn't be drawn can still refuse the chart" {
  sets = [named("A", [1, 2, 3]), named("B", [4], width: 500)]
  options = Options { max_columns: 1 }
  expect layout(sets, 400, 5_000, options) fails :too_narrow(500)
  chart = layout(sets, 500, 5_000, options)
  expect chart.columns.size == 1 and chart.row_count == 1 and chart.undrawn_sets == [1]
}

test "a request is refused for its focus first, then its width, then its height" {
  sets = [named("A", [1]), named("B", [1])]
  expect layout(sets, 3, 0, Options { focus: 2 }) fails :no_such_focus(2)
  expect layout(sets, 3, 0, Options { focus: 1 }) fails :too_narrow(10)
  expect layout(sets, 10, 0, Options { focus: 1 }) fails :too_short(34)
  expect layout(sets, 10, 34, Options { focus: 1 }).height == 34
}

test "a set has a bar over its columns, with its label on top" {
  chart = layout([named("a", [1, 2, 3, 4], height: 12), named("b", [4], width: 30)], 98, 500)
  expect chart.tracks == [
    Track {
      set: 0,
      row: 0,
      label: Label { text: "a", x: 0, y: 0, width: 10, height: 12 },
      bars: [Bar { first_column: 0, last_column: 1, x: 0, y: 12, width: 98, height: 16 }],
    },
    Track {
      set: 1,
      row: 1,
      label: Label { text: "b", x: 68, y: 36, width: 30, height: 10 },
      bars: [Bar { first_column: 1, last_column: 1, x: 75, y: 46, width: 23, height: 16 }],
    },
  ]

  expect chart.row_count == 2 and chart.height == 62
}

test "a set with nothing to show is reported, and takes no row" {
  expect layout(large_to_small(), 10, 500).undrawn_sets == [2, 3]
  chart = layout([named("empty", [])], 100, 0, Options { focus: 0 })
  expect chart.undrawn_sets == [0] and chart.row_count == 0 and chart.height == 0
  expect layout(List<NamedSet<Int>>(), 100, 0).columns.is_empty()
}

test "bars get thinner to fit the height, down to a limit" {
  sets = [named("a", [1]), named("b", [1])]
  expect layout(sets, 100, 45).tracks[1].bars[0].height == 9
  expect layout(sets, 100, 34).tracks[1].bars[0].height == 4
  expect layout(sets, 100, 33) fails :too_short(34)
}

test "rows have the caller's gap, and bars stop at the caller's limit" {
  sets = [named("a", [1]), named("b", [1])]
  chart = layout(sets, 100, 500, Options { row_gap: 25, max_bar_height: 7 })
  expect chart.tracks.map(track => (track.bars[0].y, track.bars[0].height)) == [(10, 7), (52, 7)]
  expect chart.height == 59
}

test "a height that no Size can hold is refused" {
  sets = List.filled(200, named("tall", [1], height: 1 << 56))
  expect layout(sets, 100, 1 << 56) fails :too_tall
}

test "sets that never meet share a row, if their labels leave room" {
  expect rows_of(layout([named("a", [1], width: 42), named("b", [2])], 98, 500)) == [0, 0]
  expect rows_of(layout([named("a", [1], width: 43), named("b", [2])], 98, 500)) == [0, 1]
}

test "a label is followed by the caller's gap" {
  sets = [named("a", [1], width: 20), named("b", [2])]
  expect rows_of(layout(sets, 98, 500, Options { label_gap: 30 })) == [0, 0]
  expect rows_of(layout(sets, 98, 500, Options { label_gap: 31 })) == [0, 1]
}

test "sets that only meet in an omitted combination don't share a row" {
  chart = layout(
    [named("a", [0, 1, 9], width: 0), named("b", [2, 3, 9], width: 0)],
    10,
    500,
    Options { label_gap: 0 },
  )
  expect chart.omitted.map(each => each.items) == [[9]]
  expect rows_of(chart) == [0, 1]
}

test "the order of the list can decide how many rows there are" {
  fitting = layout([set_of([0, 2, 3]), set_of([1, 2]), set_of([1, 3]), set_of([1])], 398, 60)
  expect bar_total(fitting) == 5 and fitting.row_count == 3

  moved = [set_of([1, 3]), set_of([0, 2, 3]), set_of([1, 2]), set_of([1])]
  expect layout(moved, 398, 60) fails :too_short(74)
  taller = layout(moved, 398, 74)
  expect bar_total(taller) == 5 and taller.row_count == 4
}

test "columns are reordered to join bars" {
  chart = layout([named("a", [1, 2, 3, 9]), named("b", [4, 5, 9])], 100, 500)
  expect chart.columns.map(column => column.sets) == [[0], [0, 1], [1]]
  expect bar_counts(chart) == [1, 1]
}

test "when some set has to break, it isn't the focus" {
  sets = [named("a", [1, 2]), named("b", [2, 3]), named("c", [3, 1])]
  focus = each(0..3)
  bars = bar_counts(layout(sets, 100, 500, Options { focus }))
  expect bars[focus] == 1 and bars.sum() == 4
}

test "a set isn't put in the gap of a broken one, although they never meet" {
  // Set 0 is the one that breaks, since that's cheapest, and set 5 is in its gap.
  sets = [[1, 3], [1, 2], [1, 2], [2, 3], [2, 3]].map(items => named("pair", items))
  chart = layout(sets + [named("middle", [2])], 300, 500)
  expect bar_counts(chart) == [2, 1, 1, 1, 1, 1]
  expect chart.tracks[5].bars[0].first_column == 1 and chart.tracks[5].row != chart.tracks[0].row
}

test "a refusal says what to change" {
  expect "{Problem.no_such_focus(4)}" == "the focus is set 4, and there's no such set"
  expect "{Problem.too_narrow(30)}" == "the chart needs a width of at least 30"
  expect "{Problem.too_short(34)}" == "the chart needs a height of at least 34"
  expect "{Problem.too_tall}" == "the chart is too tall for any height"
  expect "{Problem.too_wide}" == "the chart is too wide for any width"
}
