// Helpers that lay out a chart, and that read what's in one.

import random
import setbars { Chart, NamedSet, Options }
import ../test/inputs { named }
import ./checks { Request, check_rules }

// Lays the sets out with height to spare, and checks every rule on the chart.
pub fn chart_of(sets: [NamedSet<Int>], width: Size, options: Options) -> Chart<Int> {
  chart = setbars.layout(sets, width, 5_000, options)
  check_rules(Request { sets: copy sets, width, height: 5_000, options }, chart)
  chart
}

// Makes sets that have just these combinations. Each gets from two to four items, so that the order
// by size is no help, and each of the `rare` ones gets a single item.
pub fn sets_with(common: [List<Int>], rare: [List<Int>] = []) -> List<NamedSet<Int>> {
  last_set = (common + rare).flatten().max() else 0

  // The names take no room, as a chart may be only one unit wide.
  var sets = List.filled(last_set + 1, named("set", [], width: 0, height: 0)), rng = random.new(0)
  for at, owners in common + rare {
    count = if at < common.size { 2 + rng.below(3) } else { 1 }
    for set in owners {
      sets[set].items.extend(List.filled_by(count, item => 4 * at + item))
    }
  }

  sets
}

// Lays the sets out with room for just so many columns.
pub fn tight_chart(
  sets: [NamedSet<Int>],
  column_count: Int,
  focus: Int?,
  focus_first: Bool = false,
) -> Chart<Int> {
  options = Options { focus, focus_first, keep_scale: false, min_column_width: 1, column_gap: 0 }
  chart = setbars.layout(sets, column_count, 1_000_000, options)
  expect chart.columns.size == column_count
  chart
}

// The bars of a chart that has just these columns, each given as the list of its sets.
pub fn bars_drawn(columns: [List<Int>], focus: Int?, focus_first: Bool = false) -> Int {
  bar_total(tight_chart(sets_with(columns), columns.size, focus, focus_first))
}

// Names each column by its sets, as in "AB" for sets 0 and 1.
pub fn column_names(chart: Chart<Int>) -> List<Text> {
  chart.columns.map(column => column.sets.map(set => "ABC"[set..set + 1]).join(""))
}

pub fn column_widths(chart: Chart<Int>) -> List<Int> { chart.columns.map(column => column.width) }

pub fn bar_counts(chart: Chart<Int>) -> List<Int> { chart.tracks.map(track => track.bars.size) }

pub fn bar_total(chart: Chart<Int>) -> Int { bar_counts(chart).sum() }

pub fn rows_of(chart: Chart<Int>) -> List<Int> { chart.tracks.map(track => track.row) }

// The start and the width of each of a set's bars.
pub fn spans(chart: Chart<Int>, set: Int) -> List<(Int, Int)> {
  chart.tracks
    .filter(track => track.set == set)
    .flat_map(track => track.bars.map(bar => (bar.x, bar.width)))
}

// Each set's shown and omitted items.
pub fn set_counts(chart: Chart<Int>) -> List<(Int, Int)> {
  chart.set_counts.map(count => (count.shown, count.omitted))
}
