// What choosing a focus costs in bars, on charts that are too large for the exact method.

import setbars { Chart, Name, NamedSet, Options }

fn set_of(items: [Int]) -> NamedSet<Int> {
  NamedSet { name: Name { text: "set", width: 10, height: 10 }, items: copy items }
}

// So many items from `start` on, less any that are past the end of a line of 300.
fn stretch(start: Int, count: Int) -> NamedSet<Int> {
  set_of(List.filled_by(min(count, 300 - start), at => start + at))
}

// Stretches that start all along the line, and have every length up to `longest` in turn.
fn stairs(count: Size, longest: Int) -> List<NamedSet<Int>> {
  List.filled_by(count, at => stretch((at + 1) % 300, 1 + (at + 1) % longest))
}

fn bar_total(chart: Chart<Int>) -> Int { chart.tracks.sum(track => track.bars.size) }

test "a focus at the start of a line with one stray set costs no bars" {
  sets = [stretch(0, 113)] + stairs(300, longest: 124) + [set_of([1, 45])]
  options = each(Options {}, Options { focus: 0 }, Options { focus: 0, focus_first: true })
  expect bar_total(setbars.layout(sets, 2_000, 10_000, options)) == 303
}

fn focus_in_middle() -> List<NamedSet<Int>> {
  [stretch(75, 55)] + stairs(600, longest: 109) + [set_of([143, 173])]
}

test "a focus in the middle of a line with one stray set costs no bars" {
  options = Options { focus: each(none, 0) }
  expect bar_total(setbars.layout(focus_in_middle(), 4_000, 20_000, options)) == 603
}

test "putting that focus first costs no more bars than a known order has" {
  chart = setbars.layout(focus_in_middle(), 4_000, 20_000, Options { focus: 0, focus_first: true })
  expect chart.tracks[0].bars[0].x == 0 and bar_total(chart) <= 691
}
