// Worked examples of the limits on columns, and of showing the rest.

import setbars { Band, Chart, NamedSet, Options }
import sim
import tasks
import ../test/inputs { named, numbers }
import ./charts { bar_counts, chart_of, column_names, column_widths, rows_of, set_counts }

// The combinations are A (8 items), AB (5), B (3), AC (2), BC (1) and C (1).
fn abc() -> List<NamedSet<Int>> {
  [
    named("A", numbers(1, 13) + [17, 18]),
    named("B", numbers(9, 16) + [19]),
    named("C", numbers(17, 20) + [20]),
  ]
}

test "combinations past the most columns are omitted, and the others fill the width" {
  chart = chart_of(abc(), 158, Options { max_columns: 3 })
  expect column_names(chart) == ["A", "AB", "B"] and column_widths(chart) == [78, 48, 28]
  expect chart.shown_count() == 16 and chart.omitted_count() == 4
  expect set_counts(chart) == [(13, 2), (8, 1), (0, 4)]
  expect chart.undrawn_sets == [2] and chart.band is none
}

test "every set has its counts, with no options too" {
  chart = chart_of(abc() + [named("empty", [])], 198, Options {})
  expect set_counts(chart) == [(15, 0), (9, 0), (4, 0), (0, 0)]
}

test "a combination with fewer items than the least count is omitted" {
  expect column_names(chart_of(abc(), 198, Options { min_count: 5 })) == ["A", "AB"]
  expect column_names(chart_of(abc(), 198, Options { min_count: 6 })) == ["A"]
}

test "the first combination is shown whatever its count, and counts as a column" {
  expect column_names(chart_of(abc(), 198, Options { min_count: 9 })) == ["A"]
  expect column_names(chart_of(abc(), 198, Options { min_count: 6, focus: 2 })) == ["AC", "A"]
  expect column_names(chart_of(abc(), 198, Options { max_columns: 1, focus: 2 })) == ["AC"]
}

test "limits that aren't reached change nothing" {
  options = Options { max_columns: each(6, 1 << 56) }
  expect chart_of(abc(), 198, options) == chart_of(abc(), 198, Options {})
}

fn is_allowed(max_columns: Size, min_count: Size) -> Bool {
  tasks.isolated(() => Options { max_columns, min_count }.min_count == min_count) catch _ { false }
}

test "neither limit may be under 1" {
  sim.allow_panics(2)
  expect is_allowed(1, 1) and not is_allowed(0, 1) and not is_allowed(1, 0)
}

fn band(count: Int, x: Int, width: Int, is_widened: Bool = false) -> Band {
  Band { count, x, width, is_widened }
}

fn piece_widths(chart: Chart<Int>) -> List<Int?> { chart.tracks.map(track => track.piece?.width) }

test "a band at the right edge stands for the omitted items" {
  chart = chart_of(abc(), 198, Options { max_columns: 3, show_rest: true })
  expect column_names(chart) == ["A", "AB", "B"] and column_widths(chart) == [78, 48, 28]
  expect chart.band == band(4, x: 160, width: 38)
  expect chart.shown_count() == 16 and chart.omitted_count() == 4
  expect set_counts(chart) == [(13, 2), (8, 1), (0, 4)]
}

test "each set has a piece for its omitted items, and is drawn even if it has no bar" {
  chart = chart_of(abc(), 198, Options { max_columns: 3, show_rest: true })
  expect piece_widths(chart) == [19, 9, 38] and bar_counts(chart) == [1, 1, 0]
  expect chart.tracks[2].label.x == 160
  expect chart.row_count == 3 and chart.undrawn_sets.is_empty()
}

test "the band holds what's under the least count" {
  five = chart_of(abc(), 198, Options { min_count: 5, show_rest: true })
  expect column_names(five) == ["A", "AB"] and five.band == band(7, x: 130, width: 68)
  nine = chart_of(abc(), 198, Options { min_count: 9, show_rest: true })
  expect column_names(nine) == ["A"] and nine.band == band(12, x: 80, width: 118)
}

test "the focus keeps its largest combination out of the band" {
  chart = chart_of(abc(), 198, Options { min_count: 6, focus: 2, show_rest: true })
  expect column_names(chart) == ["AC", "A"] and column_widths(chart) == [18, 78]
  expect chart.band == band(10, x: 100, width: 98)
  expect piece_widths(chart) == [49, 88, 19] and bar_counts(chart) == [1, 0, 1]
}

test "if nothing is omitted, showing the rest changes nothing" {
  // At 34, the last column takes the very room that was kept for a band.
  (width, keep_scale) = each((198, true), (34, false))
  chart = chart_of(abc(), width, Options { keep_scale, show_rest: true })
  expect chart.omitted.is_empty() and chart == chart_of(abc(), width, Options { keep_scale })
}

test "a band takes the least width, at the expense of a column" {
  expect chart_of(abc(), 22, Options { keep_scale: false }).columns.size == 4
  chart = chart_of(abc(), 22, Options { keep_scale: false, show_rest: true })
  expect column_names(chart) == ["A", "AB", "B"]
  expect chart.band == band(4, x: 18, width: 4, is_widened: true)
  expect piece_widths(chart) == [2, 1, 4] and chart.tracks[2].label.x == 12
}

test "a band keeps half of its share, unless scale doesn't matter" {
  sets = List.filled_by(100, at => named("one", [at]))
  expect chart_of(sets, 118, Options {}).columns.size == 20

  chart = chart_of(sets, 118, Options { show_rest: true })
  expect column_widths(chart) == List.filled(11, 4) and chart.band == band(89, x: 66, width: 52)
  expect piece_widths(chart)
    == chart.tracks.map(track => if track.bars.is_empty() { 1 } else { none })
  expect chart.tracks.count(track => track.bars.is_empty()) == 89

  squeezed = chart_of(sets, 118, Options { show_rest: true, keep_scale: false })
  expect squeezed.columns.size == 19 and squeezed.band?.width == 4
}

fn def(more_of_d: [Int]) -> List<NamedSet<Int>> {
  [named("D", numbers(1, 10) + more_of_d), named("E", numbers(11, 19)), named("F", [19, 20])]
}

test "a set with no piece can share a row with one that has" {
  chart = chart_of(def([]), 198, Options { max_columns: 2, show_rest: true })
  expect chart.columns.map(column => (column.sets, column.width)) == [([0], 98), ([1], 78)]
  expect chart.band?.width == 18 and piece_widths(chart) == [none, 9, 18]
  expect rows_of(chart) == [0, 0, 1]
}

test "sets that both have a piece don't share a row, although they never meet" {
  options = Options { max_columns: 2, show_rest: true }
  chart = chart_of(def([20]), 198, options)
  expect piece_widths(chart) == [9, 9, 18] and rows_of(chart) == [0, 1, 2]
  expect setbars.layout(def([20]), 198, 53, options) fails :too_short(54)
  expect setbars.layout(def([20]), 198, 54, options).height == 54
}

test "no set is put between another's bar and its piece" {
  sets = [named("A", numbers(1, 10) + [20]), named("B", numbers(11, 19)), named("C", [20])]
  chart = chart_of(sets, 198, Options { max_columns: 2, show_rest: true })
  expect piece_widths(chart) == [8, none, 8] and rows_of(chart) == [0, 1, 1]
}

test "an empty set is still undrawn, even as the focus" {
  options = Options { max_columns: 1, show_rest: true, focus: 3 }
  expect chart_of(abc() + [named("empty", [])], 198, options).undrawn_sets == [3]
}

test "showing the rest needs the width of two columns and a gap, even with no sets" {
  sets = List<NamedSet<Int>>()
  expect chart_of(sets, 9, Options { show_rest: true }) fails :too_narrow(10)
  chart = chart_of(sets, 10, Options { show_rest: true })
  expect chart.columns.is_empty() and chart.tracks.is_empty() and chart.band is none
}

test "a width that no Size can hold is refused" {
  most = 1 << 56
  options = Options { show_rest: true, min_column_width: most / 2, column_gap: 0 }
  expect chart_of(abc(), 100, options) fails :too_narrow(most)
  expect chart_of(abc(), most, Options { ..options, column_gap: 1 }) fails :too_wide
}
