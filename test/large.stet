// Lays out large inputs of several shapes with the built package, checks the results and prints the
// time that each took.

import random
import setbars { Chart, Name, NamedSet, Options }
import ./inputs { ring, ring_bars }

fn empty_sets(count: Int) -> List<NamedSet<Int>> {
  List.filled_by(count, at => NamedSet {
    name: Name { text: "{at}", width: 40, height: 12 },
    items: [],
  })
}

// Each person ticks each answer by chance, and later answers are rarer.
fn survey(people: Int, answers: Int) -> List<NamedSet<Int>> {
  var rng = random.new(1), sets = empty_sets(answers)
  for person in 0..people {
    for at, edit set in sets {
      if rng.below(at + 2) == 0 { set.items.push(person) }
    }
  }

  sets
}

// Each set overlaps only the one before it and the one after it.
fn chain(count: Int) -> List<NamedSet<Int>> {
  var sets = empty_sets(count)
  for at, edit set in sets { set.items = [2 * at, 2 * at + 1, 2 * at + 2] }
  sets
}

fn strangers(count: Int) -> List<NamedSet<Int>> {
  var sets = empty_sets(count)
  for at, edit set in sets { set.items = [at] }
  sets
}

fn timed(title: Str, sets: [NamedSet<Int>], width: Size) -> Chart<Int> {
  start = Clock.monotonic()
  chart = setbars.layout(sets, width, 1_000_000, Options { focus: 1 })
  took = Clock.monotonic() - start
  bars = chart.tracks.sum(track => track.bars.size)
  Console.print("{title}: {chart.columns.size} columns, {bars} bars, {took.ms()} ms")

  distinct = Set.of(sets.flat_map(set => set.items)).size
  if chart.shown_count() + chart.omitted_count() != distinct { panic("items were lost") }

  // By default a column and its gap need 6, and keeping the scale takes at most half of the width.
  if not chart.omitted.is_empty() and chart.columns.size < width / 12 {
    panic("too much was omitted")
  }

  if not chart.tracks.any(track => track.set == 1 and track.bars.size == 1) {
    panic("the focus is broken")
  }

  chart
}

// Lays the sets out with and without the focus first, and returns the number of bars with it.
fn timed_first(title: Str, sets: [NamedSet<Int>], width: Size, focus: Int) -> Int {
  start = Clock.monotonic()
  off = setbars.layout(sets, width, 1_000_000, Options { focus })
  middle = Clock.monotonic()
  on = setbars.layout(sets, width, 1_000_000, Options { focus, focus_first: true })
  (took_off, took_on) = (middle - start, Clock.monotonic() - middle)
  bars = on.tracks.sum(track => track.bars.size)
  Console.print("{title}, focus first: {bars} bars, {took_on.ms()} ms against {took_off.ms()} ms")

  if on.omitted != off.omitted or on.set_counts != off.set_counts { panic("other items are shown") }
  if not on.tracks.any(
    track => track.set == focus and track.bars.size == 1 and track.bars[0].x == 0
  ) {
    panic("the focus isn't first")
  }

  // This leaves room for a busy machine. A search that wasn't needed takes far longer.
  if took_on > took_off * 4 + 2s { panic("putting the focus first is slow") }
  bars
}

fn timed_with_rest(title: Str, sets: [NamedSet<Int>], width: Size, max_columns: Size?) {
  start = Clock.monotonic()
  chart = setbars.layout(sets, width, 10_000_000, Options { max_columns, show_rest: true })
  took = Clock.monotonic() - start
  Console.print("{title}: {chart.columns.size} columns, {chart.row_count} rows, {took.ms()} ms")

  if max_columns is some(most) and chart.columns.size != most { panic("the limit wasn't met") }
  if chart.band?.count != chart.omitted_count() { panic("the band isn't the rest") }
  if chart.tracks.size != sets.size { panic("a set isn't drawn") }
  for track in chart.tracks {
    count = chart.set_counts[track.set]
    if count.shown + count.omitted != sets[track.set].items.size { panic("items were lost") }
    if (track.piece is not none) != (count.omitted > 0) { panic("a piece is wrong") }
  }
}

fn main() {
  _ = timed("10,000 people, 12 answers", survey(10_000, 12), 1_000)
  _ = timed("1,000,000 people, 30 answers", survey(1_000_000, 30), 4_000)
  _ = timed("100,000 people, 1,000 answers", survey(100_000, 1_000), 4_000)
  _ = timed("a chart 60,000 wide", survey(100_000, 40), 60_000)

  links = timed("a chain of 5,000 sets", chain(5_000), 100_000)
  if links.tracks.any(track => track.bars.size > 1) { panic("a set of the chain is broken") }
  _ = timed("100,000 sets that never meet", strangers(100_000), 4_000)

  _ = timed_first("1,000,000 people, 30 answers", survey(1_000_000, 30), 4_000, focus: 7)
  _ = timed_first("a chart 60,000 wide", survey(100_000, 40), 60_000, focus: 7)
  middle_first = Options { focus: 2_500, focus_first: true }
  if setbars.layout(chain(5_000), 100_000, 1_000, middle_first).tracks
      .any(track => track.bars.size > 1) {
    panic("the chain is broken to put its middle first")
  }

  // Since the ring has to break, so may the chain.
  if timed_first("a chain of 5,000 sets, and a ring", chain(5_000) + ring(), 100_000, focus: 2_500)
      != 5_001 + ring_bars {
    panic("the chain is broken more than once")
  }

  timed_with_rest("5,000 people, 20 answers and the rest", survey(5_000, 20), 800, 8)
  timed_with_rest("1,000,000 people, 30 answers and the rest", survey(1_000_000, 30), 4_000, none)
  timed_with_rest("100,000 people, 1,000 answers and the rest", survey(100_000, 1_000), 4_000, 12)
  timed_with_rest("100,000 sets that never meet, and the rest", strangers(100_000), 4_000, none)
}
