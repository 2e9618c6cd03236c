// Worked examples of putting the focus first.

import setbars { Band, NamedSet, Options }
import ../test/inputs { named, numbers }
import ./charts { bar_total, chart_of, column_names, column_widths, set_counts, spans }

fn first(focus: Int?) -> Options { Options { focus, focus_first: true } }

fn ab() -> List<NamedSet<Int>> { [named("A", numbers(1, 9)), named("B", numbers(5, 11))] }

test "the focus's bar starts at the left edge, but only if that's asked for" {
  chart = chart_of(ab(), 108, first(1))
  expect column_names(chart) == ["B", "AB", "A"] and column_widths(chart) == [18, 48, 38]
  expect spans(chart, 1) == [(0, 68)] and spans(chart, 0) == [(20, 88)]
  expect spans(chart_of(ab(), 108, Options { focus: 1 }), 1) == [(40, 68)]
}

test "a larger set that the focus never meets comes after it" {
  chart = chart_of(ab() + [named("C", numbers(12, 20))], 198, first(1))
  expect column_names(chart) == ["B", "AB", "A", "C"]
  expect spans(chart, 2) == [(110, 88)] and chart.row_count == 2
}

test "a focus within another set goes to that set's start" {
  sets = [named("A", numbers(1, 12)), named("B", numbers(1, 7)), named("C", numbers(4, 9))]
  chart = chart_of(sets, 118, first(2))
  expect column_names(chart) == ["AC", "ABC", "AB", "A"]
  expect column_widths(chart) == [18, 38, 28, 28]
  expect spans(chart, 2) == [(0, 58)] and bar_total(chart) == 3
}

fn abcd() -> List<NamedSet<Int>> {
  [named("A", [1, 2]), named("B", [2, 4]), named("C", [1, 3]), named("D", [2, 3])]
}

test "putting the focus first can cost a bar" {
  sets = abcd()
  on = chart_of(sets, 398, first(0))
  expect spans(on, 0) == [(0, 198)] and bar_total(on) == 6
  off = chart_of(sets, 398, Options { focus: 0 })
  expect spans(off, 0) == [(100, 198)] and bar_total(off) == 5
}

test "putting the focus first can cost a row" {
  expect setbars.layout(abcd(), 398, 54, Options { focus: 0 }).height == 54
  expect setbars.layout(abcd(), 398, 54, first(0)) fails :too_short(74)
}

test "once anything is omitted, the larger focus can have the shorter bar" {
  sets = [
    named("A", numbers(1, 6)),
    named("B", numbers(7, 15)),
    named("C", numbers(7, 9)),
    named("D", numbers(10, 12)),
  ]

  a = chart_of(sets, 398, Options { ..first(0), max_columns: 2 })
  expect spans(a, 0) == [(0, 265)] and set_counts(a)[0] == (6, 0)
  b = chart_of(sets, 398, Options { ..first(1), max_columns: 2 })
  expect spans(b, 1) == [(0, 131)] and set_counts(b)[1] == (3, 6)
}

fn abc() -> List<NamedSet<Int>> { [named("A", [1, 2]), named("B", [2, 3]), named("C", [3, 4])] }

test "the focus stays off the edge if only that keeps every set unbroken" {
  chart = chart_of(abc(), 398, first(1))
  expect bar_total(chart) == 3 and chart.row_count == 2 and spans(chart, 1) == [(100, 198)]
  expect chart == chart_of(abc(), 398, Options { focus: 1 })
  expect setbars.layout(abc(), 398, 34, first(1)).height == 34
}

test "a focus at the end of a chain comes first, and breaks nothing" {
  chart = chart_of(abc(), 398, first(2))
  expect spans(chart, 2) == [(0, 198)] and bar_total(chart) == 3
}

test "only the columns that are shown decide whether the focus stays off the edge" {
  sets = [named("A", numbers(1, 4) + [9]), named("B", numbers(3, 6)), named("C", numbers(5, 9))]
  without_9 = chart_of(sets, 398, Options { ..first(1), min_count: 2 })
  expect without_9.omitted.map(each => each.items) == [[9]]
  expect bar_total(without_9) == 3 and spans(without_9, 1) == [(100, 198)]

  with_9 = chart_of(sets, 398, first(1))
  expect bar_total(with_9) == 4 and with_9.tracks[1].bars[0].x == 0
}

test "the focus comes first if some set has to break, even one that it never meets" {
  sets = abc() + [named("D", [5, 6]), named("E", [6, 7]), named("F", [7, 5])]
  on = chart_of(sets, 698, first(1))
  expect spans(on, 1) == [(0, 198)] and bar_total(on) == 8
  expect bar_total(chart_of(sets, 698, Options { focus: 1 })) == 7
}

test "the band stays at the right edge, with the focus's piece in it" {
  sets = [
    named("A", numbers(1, 13) + [17, 18]),
    named("B", numbers(9, 16) + [19]),
    named("C", numbers(17, 20)),
  ]

  options = Options { focus: 1, max_columns: 3, show_rest: true }
  on = chart_of(sets, 198, Options { ..options, focus_first: true })
  expect column_names(on) == ["B", "AB", "A"] and column_widths(on) == [28, 48, 78]
  expect on.band == Band { count: 4, x: 160, width: 38, is_widened: false }
  for chart in [on, chart_of(sets, 198, options)] {
    expect chart.tracks.map(track => track.piece?.width) == [19, 9, 38]
  }
}

fn chain() -> List<NamedSet<Int>> { List.filled_by(40, at => named("link", [at + 1, at + 2])) }

test "a long chain is turned around to start with its last set" {
  chart = chart_of(chain(), 818, first(39))
  expect spans(chart, 39) == [(0, 38)] and bar_total(chart) == 40
}

test "a long chain isn't broken to start with its middle set" {
  chart = chart_of(chain(), 818, first(20))
  expect bar_total(chart) == 40 and spans(chart, 20) == [(400, 38)]
}

test "a long ring is cut beside the focus" {
  var ring = chain()
  ring[39].items = [40, 1]
  chart = chart_of(ring, 798, first(0))
  expect spans(chart, 0) == [(0, 38)] and bar_total(chart) == 41
}

test "with no focus, or an empty one, nothing changes" {
  expect chart_of(ab(), 108, first(none)) == chart_of(ab(), 108, Options {})
  sets = ab() + [named("empty", [])]
  expect chart_of(sets, 108, first(2)) == chart_of(sets, 108, Options { focus: 2 })
}

test "a focus that isn't one of the sets is still refused" {
  expect chart_of(ab() + [named("empty", [])], 108, first(3)) fails :no_such_focus(3)
}
