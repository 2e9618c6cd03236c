// What choosing a focus costs in bars, on charts that are too large for the exact method.

import random
import setbars { Chart, NamedSet, Options }
import ../test/inputs { set_of }
import ./charts { bar_total }

// So many items from `start` on, less any that are past the end of a line of 300.
fn stretch(start: Int, count: Int) -> NamedSet<Int> {
  set_of(List.filled_by(min(count, 300 - start), at => start + at))
}

// Stretches that start all along the line, and have every length up to `longest` in turn.
fn stairs(count: Size, longest: Int) -> List<NamedSet<Int>> {
  List.filled_by(count, at => stretch((at + 1) % 300, 1 + (at + 1) % longest))
}

test "a focus at the start of a line with one stray set costs no bars" {
  sets = [stretch(0, 113)] + stairs(300, longest: 124) + [set_of([1, 45])]
  options = each(Options {}, Options { focus: 0 }, Options { focus: 0, focus_first: true })
  expect bar_total(setbars.layout(sets, 2_000, 10_000, options)) == 303
}

fn focus_in_middle() -> List<NamedSet<Int>> {
  [stretch(75, 55)] + stairs(600, longest: 109) + [set_of([143, 173])]
}

test "a focus in the middle of a line with one stray set costs no bars" {
  options = Options { focus: each(none, 0) }
  expect bar_total(setbars.layout(focus_in_middle(), 4_000, 20_000, options)) == 603
}

test "putting that focus first costs no more bars than a known order has" {
  chart = setbars.layout(focus_in_middle(), 4_000, 20_000, Options { focus: 0, focus_first: true })
  expect chart.tracks[0].bars[0].x == 0 and bar_total(chart) <= 691
}

// Lays the sets out with room for every column.
fn roomy_chart(sets: [NamedSet<Int>], focus: Int?, focus_first: Bool = false) -> Chart<Int> {
  setbars.layout(sets, 4_000, 1_000_000, Options { focus, focus_first })
}

// Random stretches of a line of up to 300.
fn line(edit rng: random.Rng, length: Int, set_count: Int) -> List<NamedSet<Int>> {
  List.filled_by(set_count, _ => {
    start = rng.below(length)
    stretch(start, min(1 + rng.below(length / 3), length - start))
  })
}

// A set that's in so many places along a line.
fn stray(edit rng: random.Rng, length: Int, places: Size) -> NamedSet<Int> {
  set_of(List.filled_by(places, _ => rng.below(length)))
}

// With many strays the search's answer is a matter of luck, so this isn't just about easy charts.
test "no set that's unbroken anyway costs a bar as the focus" {
  var rng = random.new(each(0..6))
  sets = line(edit rng, length: 150, set_count: each(20, 150))
    + List.filled_by(each(1, 200), _ => stray(edit rng, length: 150, places: 2 + rng.below(8)))
  plain = roomy_chart(sets, none)
  whole = plain.tracks.filter(track => track.bars.size == 1)
  for track in rng.sample(whole, 4) {
    expect bar_total(roomy_chart(sets, track.set)) <= bar_total(plain)
  }
}

// Sets that can't all be unbroken, apart from any others. They take four bars.
fn ring() -> List<NamedSet<Int>> { [set_of([-1, -2]), set_of([-2, -3]), set_of([-3, -1])] }

// Without the stray set the order is exact, and the stray set adds at most two bars to that order.
test "on a long line, one stray set costs at most two bars, whether the focus is first or not" {
  set_time_limit(120s)

  var rng = random.new(each(0..20))
  sets = ring() + line(edit rng, length: 300, set_count: 500) + [stray(edit rng, 300, places: 2)]
  focus = 3 + rng.below(500)
  focus_first = each(false, true)
  known = bar_total(roomy_chart(sets[..sets.size - 1], focus, focus_first)) + 2
  expect bar_total(roomy_chart(sets, focus, focus_first)) <= known
}

test "a focus with a hole in it costs no more than moving that one column aside" {
  var rng = random.new(each(0..20))
  var sets = line(edit rng, length: 300, set_count: 500)
  sets.push(set_of(stretch(100, 60).items.filter(item => item != 110)))
  moved = stretch(0, 100).items + [110] + sets[500].items + stretch(160, 140).items
  known = sets.sum(set => {
    own = Set.of(set.items)
    moved.chunks_by(item => own.has(item)).count(chunk => own.has(chunk[0]))
  })

  expect bar_total(roomy_chart(sets, 500)) <= known
}
