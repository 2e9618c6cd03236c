// What a focus costs in bars, and what putting it first does. Small worked examples, which have
// every rule checked and give positions too, go in first.tests.

import random
import setbars { Chart, NamedSet, Options }
import ../src/order/samples {
  clumped_stretches, every_combination, random_columns, shuffled, shuffled_stretches, stretches,
  with_ring, with_stray,
}
import ../test/inputs { numbers, ring, ring_bars, set_of }
import ./charts { bar_total, bars_drawn, sets_with, tight_chart }
import ./fewest { fewest_bars, fewest_bars_led_by }

test "a group of up to 15 columns has the fewest bars with the focus first" {
  columns = random_columns(seed: 1, count: each(9, 12, 15), set_count: 12, chance: 0.4)
  expect bars_drawn(columns, 3, focus_first: true) == fewest_bars(columns, 3, focus_first: true)
}

test "nested groups have their fewest bars with the focus first, whichever it's in" {
  outer = random_columns(seed: each(0..3), count: 9, set_count: 8, chance: 0.4)
  focus = each(3, 20, 44, 77)

  // A focus in an inner group needs that group's place in the outer one to come first.
  var marked = copy outer
  if focus >= 8 { marked[focus / 8 - 1].push(focus) }
  var fewest = fewest_bars_led_by(marked, focus) - Int(focus >= 8)
  var columns = List<List<Int>>()
  for at, sets in outer {
    inner = random_columns(seed: at, count: 9, set_count: 8, chance: 0.4)
      .map(own => own.map(set => 8 * (at + 1) + set))
    columns.extend(inner.map(own => sets + own))
    fewest += fewest_bars_led_by(inner, focus)
  }

  expect columns.any(sets => sets.has(focus))
  expect bars_drawn(columns, focus, focus_first: true) == fewest
}

test "all the combinations of six sets take 32 bars with the focus first too" {
  expect bars_drawn(every_combination(6), each(0, 4), focus_first: true) == 32
}

test "the focus is first and no set is broken, if some order that starts with it breaks none" {
  // Before it's shuffled, the line starts with the focus's columns.
  var rng = random.new(each(0..4))
  var line = stretches(edit rng, length: 200, set_count: each(20, 150))
  for at in 0..each(1, 3, 70) { line[at].push(150) }
  columns = shuffled(edit rng, line)
  chart = tight_chart(sets_with(columns), columns.size, 150, focus_first: true)
  expect chart.columns[0].sets.has(150) and chart.tracks.all(track => track.bars.size == 1)
}

// The bars that these columns take if the focus can't give up the edge, since a ring beside them
// has to break anyway.
fn bars_with_focus_at_edge(columns: [List<Int>], focus: Int) -> Int {
  bars_drawn(with_ring(columns), focus, focus_first: true) - ring_bars
}

test "putting any set of a long chain first breaks none, or at most one more if some has to break" {
  chain = List.filled_by(41, at => [at - 1, at].filter(set => 0 <= set < 40))
  focus = each(0..40)

  expect bars_drawn(chain, focus, focus_first: true) == 40
  expect bars_with_focus_at_edge(chain, focus) == if focus is 0 | 39 { 40 } else { 41 }
}

test "if some order breaks no set, any focus is first with no break, or the option changes nothing" {
  columns = shuffled_stretches(seed: each(0..6), length: each(12, 100), set_count: 30)
  sets = sets_with(columns)
  for focus in 0..30 {
    on = tight_chart(sets, columns.size, focus, focus_first: true)
    expect on.tracks.all(track => track.bars.size == 1)

    // Where some set has to break, the focus is first, in the best order that starts with it.
    can_be_first = bars_with_focus_at_edge(columns, focus) == 30
    expect on.columns[0].sets.has(focus) == can_be_first
    if not can_be_first { expect on == tight_chart(sets, columns.size, focus) }
  }
}

// Without the stray set the order is exact, and the stray set adds at most two bars to that order.
test "with the focus first, nine charts in ten get as few bars as a known order has" {
  set_time_limit(120s)

  extra_bars = List.filled_by(20, seed => {
    columns = clumped_stretches(seed, clump_size: 2 + seed)
    known = bars_with_focus_at_edge(columns, seed) + 2
    bars_drawn(with_stray(columns), seed, focus_first: true) - known
  })

  expect extra_bars.count(each => each > 0) <= 2
}

// So many items from `start` on, less any that are past the end of a line of 300.
fn stretch(start: Int, count: Int) -> NamedSet<Int> {
  set_of(List.filled_by(min(count, 300 - start), at => start + at))
}

// Stretches that start all along the line, and have every length up to `longest` in turn.
fn stairs(count: Size, longest: Int) -> List<NamedSet<Int>> {
  List.filled_by(count, at => stretch((at + 1) % 300, 1 + (at + 1) % longest))
}

test "a focus at the start of a line with one stray set costs no bars" {
  sets = [stretch(0, 113)] + stairs(300, longest: 124) + [set_of([1, 45])]
  options = each(Options {}, Options { focus: 0 }, Options { focus: 0, focus_first: true })
  expect bar_total(setbars.layout(sets, 2_000, 10_000, options)) == 303
}

fn focus_in_middle() -> List<NamedSet<Int>> {
  [stretch(75, 55)] + stairs(600, longest: 109) + [set_of([143, 173])]
}

test "a focus in the middle of a line with one stray set costs no bars" {
  options = Options { focus: each(none, 0) }
  expect bar_total(setbars.layout(focus_in_middle(), 4_000, 20_000, options)) == 603
}

test "putting that focus first costs no more bars than a known order has" {
  chart = setbars.layout(focus_in_middle(), 4_000, 20_000, Options { focus: 0, focus_first: true })
  expect chart.tracks[0].bars[0].x == 0 and bar_total(chart) <= 691
}

// Lays the sets out with room for every column.
fn roomy_chart(sets: [NamedSet<Int>], focus: Int?, focus_first: Bool = false) -> Chart<Int> {
  setbars.layout(sets, 4_000, 1_000_000, Options { focus, focus_first })
}

// Random stretches of a line of up to 300.
fn line(edit rng: random.Rng, length: Int, set_count: Int) -> List<NamedSet<Int>> {
  List.filled_by(set_count, _ => {
    start = rng.below(length)
    stretch(start, min(1 + rng.below(length / 3), length - start))
  })
}

// A set that's in so many places along a line.
fn stray(edit rng: random.Rng, length: Int, places: Size) -> NamedSet<Int> {
  set_of(List.filled_by(places, _ => rng.below(length)))
}

// With many strays the search's answer is a matter of luck, so this isn't just about easy charts.
test "no set that's unbroken anyway costs a bar as the focus" {
  var rng = random.new(each(0..6))
  sets = line(edit rng, length: 150, set_count: each(20, 150))
    + List.filled_by(each(1, 200), _ => stray(edit rng, length: 150, places: 2 + rng.below(8)))
  plain = roomy_chart(sets, none)
  whole = plain.tracks.filter(track => track.bars.size == 1)
  for track in rng.sample(whole, 4) {
    expect bar_total(roomy_chart(sets, track.set)) <= bar_total(plain)
  }
}

// A set that has all the items of some places. Place p, from 0 to 60, has 1 + p % 4 of its own.
fn set_at(places: [Int]) -> NamedSet<Int> {
  set_of(places.filter(p => p <= 60).flat_map(p => numbers(4 * p, 4 * p + p % 4)))
}

// What the search finds here depends on the order that it's given, which has to be the same one.
test "a focus that's unbroken anyway costs no bars where the columns differ in size" {
  sets = List.filled_by(20, i => set_at(numbers(3 * i, 4 * i)))
    + List.filled_by(150, s => set_at(numbers(0, 4).map(j => (j * j * s + 7 * j + s * s) % 61)))
  chart = setbars.layout(sets, 4_000, 10_000, Options { focus: each(none, 1) })
  expect chart.columns.size == 61 and bar_total(chart) == 579 and chart.tracks[1].bars.size == 1
}

// Without the stray set the order is exact, and the stray set adds at most two bars to that order.
test "on a long line, one stray set costs at most two bars, whether the focus is first or not" {
  set_time_limit(120s)

  var rng = random.new(each(0..20))
  sets = ring() + line(edit rng, length: 300, set_count: 500) + [stray(edit rng, 300, places: 2)]
  focus = 3 + rng.below(500)
  focus_first = each(false, true)
  known = bar_total(roomy_chart(sets[..sets.size - 1], focus, focus_first)) + 2
  expect bar_total(roomy_chart(sets, focus, focus_first)) <= known
}

test "a focus with a hole in it costs no more than moving that one column aside" {
  var rng = random.new(each(0..20))
  var sets = line(edit rng, length: 300, set_count: 500)
  sets.push(set_of(stretch(100, 60).items.filter(item => item != 110)))
  moved = stretch(0, 100).items + [110] + sets[500].items + stretch(160, 140).items
  known = sets.sum(set => {
    own = Set.of(set.items)
    moved.chunks_by(item => own.has(item)).count(chunk => own.has(chunk[0]))
  })

  expect bar_total(roomy_chart(sets, 500)) <= known
}
