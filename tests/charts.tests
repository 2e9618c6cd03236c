// Helpers that lay out a chart, and that read what's in one. test/inputs.stet makes the sets.

import setbars { Chart, NamedSet, Options }
import ./checks { Request, check_rules }

// Lays the sets out with height to spare, and checks every rule on the chart.
pub fn chart_of(sets: [NamedSet<Int>], width: Size, options: Options) -> Chart<Int> {
  chart = setbars.layout(sets, width, 5_000, options)
  check_rules(Request { sets: copy sets, width, height: 5_000, options }, chart)
  chart
}

// Names each column by its sets, as in "AB" for sets 0 and 1.
pub fn column_names(chart: Chart<Int>) -> List<Text> {
  chart.columns.map(column => column.sets.map(set => "ABC"[set..set + 1]).join(""))
}

pub fn column_widths(chart: Chart<Int>) -> List<Int> { chart.columns.map(column => column.width) }

pub fn bar_counts(chart: Chart<Int>) -> List<Int> { chart.tracks.map(track => track.bars.size) }

pub fn bar_total(chart: Chart<Int>) -> Int { bar_counts(chart).sum() }

pub fn rows_of(chart: Chart<Int>) -> List<Int> { chart.tracks.map(track => track.row) }

// The start and the width of each of a set's bars.
pub fn spans(chart: Chart<Int>, set: Int) -> List<(Int, Int)> {
  chart.tracks
    .filter(track => track.set == set)
    .flat_map(track => track.bars.map(bar => (bar.x, bar.width)))
}

// Each set's shown and omitted items.
pub fn set_counts(chart: Chart<Int>) -> List<(Int, Int)> {
  chart.set_counts.map(count => (count.shown, count.omitted))
}
