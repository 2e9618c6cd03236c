// How many bars `layout` itself draws, for columns whose best order is known.

import random
import setbars { Chart, NamedSet, Options }
import ../src/order/samples {
  clumped_stretches, every_combination, random_columns, shuffled, shuffled_stretches, stretches,
}
import ../test/inputs { named, set_of }
import ./charts { bar_total }
import ./fewest { fewest_bars, fewest_bars_led_by }

// Makes sets that have just these combinations. Each gets from two to four items, so that the order
// by size is no help, and each of the `rare` ones gets a single item.
fn sets_with(common: [List<Int>], rare: [List<Int>] = []) -> List<NamedSet<Int>> {
  last_set = (common + rare).flatten().max() else 0

  // The names take no room, as a chart may be only one unit wide.
  var sets = List.filled(last_set + 1, named("set", [], width: 0, height: 0)), rng = random.new(0)
  for at, owners in common + rare {
    count = if at < common.size { 2 + rng.below(3) } else { 1 }
    for set in owners {
      sets[set].items.extend(List.filled_by(count, item => 4 * at + item))
    }
  }

  sets
}

// Lays the sets out with room for just so many columns.
fn tight_chart(
  sets: [NamedSet<Int>],
  column_count: Int,
  focus: Int?,
  focus_first: Bool = false,
) -> Chart<Int> {
  options = Options { focus, focus_first, keep_scale: false, min_column_width: 1, column_gap: 0 }
  chart = setbars.layout(sets, column_count, 1_000_000, options)
  expect chart.columns.size == column_count
  chart
}

fn bars_drawn(columns: [List<Int>], focus: Int?, focus_first: Bool = false) -> Int {
  bar_total(tight_chart(sets_with(columns), columns.size, focus, focus_first))
}

test "every chart of three sets has the fewest bars" {
  chosen = each(1..128)
  all = every_combination(3)
  columns = List.filled_by(7, at => at).filter(at => ((chosen >> at) & 1) == 1).map(at => all[at])
  for set in Set.of(columns.flatten()) {
    expect bars_drawn(columns, set) == fewest_bars(columns, set)
    expect bars_drawn(columns, set, focus_first: true)
      == fewest_bars(columns, set, focus_first: true)
  }

  expect bars_drawn(columns, none) == fewest_bars(columns, none)
}

test "a group of up to 15 columns has the fewest bars" {
  columns = random_columns(seed: 1, count: each(9..=15), set_count: 12, chance: 0.4)
  focus: Int? = each(none, 3)
  expect bars_drawn(columns, focus) == fewest_bars(columns, focus)
}

test "a group of up to 15 columns has the fewest bars with the focus first" {
  columns = random_columns(seed: 1, count: each(9, 12, 15), set_count: 12, chance: 0.4)
  expect bars_drawn(columns, 3, focus_first: true) == fewest_bars(columns, 3, focus_first: true)
}

test "each group has its fewest bars, however many columns there are in all" {
  var columns = List<List<Int>>(), fewest = 0
  for group in 0..6 {
    own = random_columns(seed: group, count: 9, set_count: 8, chance: 0.4)
      .map(sets => sets.map(set => 6 * set + group))
    columns.extend(own)
    fewest += fewest_bars(own, 8)
  }

  expect bars_drawn(columns, 8) == fewest
}

test "groups that lie within a column of another have their fewest bars, and so does that one" {
  outer = random_columns(seed: each(0..3), count: 9, set_count: 8, chance: 0.4)
  focus: Int? = each(none, 3, 20)
  var columns = List<List<Int>>(), fewest = fewest_bars(outer, focus)
  for at, sets in outer {
    inner = random_columns(seed: at, count: 9, set_count: 8, chance: 0.4)
      .map(own => own.map(set => 8 * (at + 1) + set))
    columns.extend(inner.map(own => sets + own))
    fewest += fewest_bars(inner, focus)
  }

  expect bars_drawn(columns, focus) == fewest
}

test "nested groups have their fewest bars with the focus first, whichever it's in" {
  outer = random_columns(seed: each(0..3), count: 9, set_count: 8, chance: 0.4)
  focus = each(3, 20, 44, 77)

  // A focus in an inner group needs that group's place in the outer one to come first.
  var marked = copy outer
  if focus >= 8 { marked[focus / 8 - 1].push(focus) }
  var fewest = fewest_bars_led_by(marked, focus) - Int(focus >= 8)
  var columns = List<List<Int>>()
  for at, sets in outer {
    inner = random_columns(seed: at, count: 9, set_count: 8, chance: 0.4)
      .map(own => own.map(set => 8 * (at + 1) + set))
    columns.extend(inner.map(own => sets + own))
    fewest += fewest_bars_led_by(inner, focus)
  }

  expect columns.any(sets => sets.has(focus))
  expect bars_drawn(columns, focus, focus_first: true) == fewest
}

test "all the combinations of six sets take 32 bars, with or without a focus" {
  expect bars_drawn(every_combination(6), each(none, 4)) == 32
}

test "all the combinations of six sets take 32 bars with the focus first too" {
  expect bars_drawn(every_combination(6), each(0, 4), focus_first: true) == 32
}

test "the focus is first and no set is broken, if some order that starts with it breaks none" {
  // Before it's shuffled, the line starts with the focus's columns.
  var rng = random.new(each(0..4))
  var line = stretches(edit rng, length: 200, set_count: each(20, 150))
  for at in 0..each(1, 3, 70) { line[at].push(150) }
  columns = shuffled(edit rng, line)
  chart = tight_chart(sets_with(columns), columns.size, 150, focus_first: true)
  expect chart.columns[0].sets.has(150) and chart.tracks.all(track => track.bars.size == 1)
}

// Adds three columns that make a ring, apart from the others. It takes four bars, so no order of
// the chart leaves every set unbroken.
fn with_ring(columns: [List<Int>]) -> List<List<Int>> {
  set = (columns.flatten().max() else 0) + 1
  columns + [[set, set + 1], [set + 1, set + 2], [set, set + 2]]
}

test "putting any set of a long chain first breaks none, or at most one more if some has to break" {
  chain = List.filled_by(41, at => [at - 1, at].filter(set => 0 <= set < 40))
  focus = each(0..40)

  expect bars_drawn(chain, focus, focus_first: true) == 40
  expect bars_drawn(with_ring(chain), focus, focus_first: true) - 4
    == if focus is 0 | 39 { 40 } else { 41 }
}

test "if some order breaks no set, any focus is first with no break, or the option changes nothing" {
  columns = shuffled_stretches(seed: each(0..6), length: each(12, 100), set_count: 30)
  sets = sets_with(columns)
  for focus in 0..30 {
    on = tight_chart(sets, columns.size, focus, focus_first: true)
    expect on.tracks.all(track => track.bars.size == 1)

    // Where some set has to break, the focus is first, in the best order that starts with it.
    can_be_first = bars_drawn(with_ring(columns), focus, focus_first: true) - 4 == 30
    expect on.columns[0].sets.has(focus) == can_be_first
    if not can_be_first { expect on == tight_chart(sets, columns.size, focus) }
  }
}

test "no set is broken if some order breaks none" {
  columns = shuffled_stretches(seed: each(0..6), length: 200, set_count: each(20, 150))
  expect columns.size > 15
  expect bars_drawn(columns, each(none, 7)) == Set.of(columns.flatten()).size
}

// The search alone joins all the sets of the test above, but not of the first sample here.
test "no set is broken if some order breaks none, even where the search would miss that order" {
  columns = clumped_stretches(seed: each(0..3), clump_size: 10)
  expect bars_drawn(columns, each(none, 7)) == Set.of(columns.flatten()).size
}

test "no set is broken if some order breaks none, though columns have many sets of their own" {
  var columns = shuffled_stretches(seed: each(0..3), length: 200, set_count: 100)
  for at in 0..columns.size by 2 {
    columns[at].extend(List.filled_by(20, own => 100 + 20 * at + own))
  }

  expect bars_drawn(columns, each(none, 7)) == Set.of(columns.flatten()).size
}

test "a combination that's omitted breaks no set" {
  columns = shuffled_stretches(seed: each(0..3), length: 200, set_count: each(6, 150))
  set_count = Set.of(columns.flatten()).size
  rare =
    random_columns(seed: 0, count: 20, set_count, chance: 0.5).filter(sets => not columns.has(sets))
  sets = sets_with(columns, rare)
  expect tight_chart(sets, columns.size + rare.size, none).tracks.any(track => track.bars.size > 1)
  expect tight_chart(sets, columns.size, none).tracks.all(track => track.bars.size == 1)
}

// The same columns, but one more set is in two of them, so no order may be left that breaks none.
test "one stray set costs at most one break, though some columns have many sets of their own" {
  var columns = shuffled_stretches(seed: each(0..3), length: 200, set_count: 100)
  for at in 0..2 { columns[at].push(100) }
  for at in 0..columns.size by 2 {
    columns[at].extend(List.filled_by(20, own => 101 + 20 * at + own))
  }

  breaks = bars_drawn(columns, none) - Set.of(columns.flatten()).size
  expect breaks <= 1
}

// A set that's in just one column is one bar in any order. Each column has its own count, so that
// the added sets decide no tie.
test "sets that are in just one column don't move any column" (seed: u16, focus: u8?) {
  plain = random_columns(seed, count: 16 + Int(seed) % 16, set_count: 12, chance: 0.3)
  var rng = random.new(seed), sets = List.filled(12, set_of([]))
  var own = List<NamedSet<Int>>()
  for at, owners in plain {
    items = List.filled_by(at + 1, item => 100 * at + item)
    for set in owners { sets[set].items.extend(items) }
    own.grow_by(rng.below(10), set_of(items))
  }

  chosen = focus.map(pick => Int(pick) % 12)
  expect tight_chart(sets + own, plain.size, chosen).columns.map(column => column.items[0])
    == tight_chart(sets, plain.size, chosen).columns.map(column => column.items[0])
}

// Every other column becomes a family of columns, which have many sets that no others are in. Side
// by side, where that column was, they'd break nothing.
test "one stray set costs at most one break, whatever sets a few columns keep to themselves" {
  var line = shuffled_stretches(seed: each(0..4), length: 120, set_count: 60)
  for at in 0..2 { line[at].push(60) }

  family_size = each(1..=3)
  var columns = List<List<Int>>()
  for at, sets in line {
    if at % 2 == 1 {
      columns.push(sets)
      continue
    }

    first = 61 + 30 * at
    shared = List.filled_by(20, set => first + set)
    for member in 0..family_size { columns.push(sets + shared + [first + 20 + member]) }
  }

  breaks = bars_drawn(columns, each(none, 7)) - Set.of(columns.flatten()).size
  expect breaks <= 1
}

// Adds a set that's in two columns. Where no set had to break before, only that one has to now.
fn breaks_with_stray(take columns: List<List<Int>>, focus: Int?) -> Int {
  stray = (columns.flatten().max() else 0) + 1
  for at in 0..2 { columns[at].push(stray) }
  bars_drawn(columns, focus) - Set.of(columns.flatten()).size
}

test "one stray set costs at most one break, though clumps of columns are unlike the others" {
  expect breaks_with_stray(clumped_stretches(seed: 1, clump_size: 10), none) <= 1
}

// The search isn't exact, so this asks how often it finds an order that's known to exist.
test "four charts in five get the best order, whatever the size of their clumps" {
  set_time_limit(120s)

  breaks = List.filled_by(20, seed => {
    focus: Int? = if seed % 3 == 0 { 7 } else { none }
    breaks_with_stray(clumped_stretches(seed, clump_size: 2 + seed), focus)
  })

  expect breaks.count(each => each > 1) <= 4
}

// Without the stray set the order is exact, and the stray set adds at most two bars to that order.
test "with the focus first, nine charts in ten get as few bars as a known order has" {
  set_time_limit(120s)

  extra_bars = List.filled_by(20, seed => {
    var columns = clumped_stretches(seed, clump_size: 2 + seed)
    known = bars_drawn(with_ring(columns), seed, focus_first: true) - 4 + 2
    stray = (columns.flatten().max() else 0) + 1
    for at in 0..2 { columns[at].push(stray) }
    bars_drawn(columns, seed, focus_first: true) - known
  })

  expect extra_bars.count(each => each > 0) <= 2
}
