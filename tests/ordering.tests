// How many bars `layout` itself draws, for columns whose best order is known. A test here may try
// a focus among its other inputs, but one that's about the focus goes in focus.tests.

import random
import setbars { NamedSet }
import ../src/order/samples {
  clumped_stretches, every_combination, random_columns, shuffled_stretches, with_stray,
}
import ../test/inputs { set_of }
import ./charts { bars_drawn, sets_with, tight_chart }
import ./fewest { fewest_bars }

// The bars beyond one for each set.
fn breaks_drawn(columns: [List<Int>], focus: Int?) -> Int {
  bars_drawn(columns, focus) - Set.of(columns.flatten()).size
}

test "every chart of three sets has the fewest bars" {
  chosen = each(1..128)
  all = every_combination(3)
  columns = List.filled_by(7, at => at).filter(at => ((chosen >> at) & 1) == 1).map(at => all[at])
  for set in Set.of(columns.flatten()) {
    expect bars_drawn(columns, set) == fewest_bars(columns, set)
    expect bars_drawn(columns, set, focus_first: true)
      == fewest_bars(columns, set, focus_first: true)
  }

  expect bars_drawn(columns, none) == fewest_bars(columns, none)
}

test "a group of up to 15 columns has the fewest bars" {
  columns = random_columns(seed: 1, count: each(9..=15), set_count: 12, chance: 0.4)
  focus: Int? = each(none, 3)
  expect bars_drawn(columns, focus) == fewest_bars(columns, focus)
}

test "each group has its fewest bars, however many columns there are in all" {
  var columns = List<List<Int>>(), fewest = 0
  for group in 0..6 {
    own = random_columns(seed: group, count: 9, set_count: 8, chance: 0.4)
      .map(sets => sets.map(set => 6 * set + group))
    columns.extend(own)
    fewest += fewest_bars(own, 8)
  }

  expect bars_drawn(columns, 8) == fewest
}

test "groups that lie within a column of another have their fewest bars, and so does that one" {
  outer = random_columns(seed: each(0..3), count: 9, set_count: 8, chance: 0.4)
  focus: Int? = each(none, 3, 20)
  var columns = List<List<Int>>(), fewest = fewest_bars(outer, focus)
  for at, sets in outer {
    inner = random_columns(seed: at, count: 9, set_count: 8, chance: 0.4)
      .map(own => own.map(set => 8 * (at + 1) + set))
    columns.extend(inner.map(own => sets + own))
    fewest += fewest_bars(inner, focus)
  }

  expect bars_drawn(columns, focus) == fewest
}

test "all the combinations of six sets take 32 bars, with or without a focus" {
  expect bars_drawn(every_combination(6), each(none, 4)) == 32
}

test "no set is broken if some order breaks none" {
  columns = shuffled_stretches(seed: each(0..6), length: 200, set_count: each(20, 150))
  expect columns.size > 15
  expect bars_drawn(columns, each(none, 7)) == Set.of(columns.flatten()).size
}

// The search alone joins all the sets of the test above, but not of the first sample here.
test "no set is broken if some order breaks none, even where the search would miss that order" {
  columns = clumped_stretches(seed: each(0..3), clump_size: 10)
  expect bars_drawn(columns, each(none, 7)) == Set.of(columns.flatten()).size
}

test "no set is broken if some order breaks none, though columns have many sets of their own" {
  var columns = shuffled_stretches(seed: each(0..3), length: 200, set_count: 100)
  for at in 0..columns.size by 2 {
    columns[at].extend(List.filled_by(20, own => 100 + 20 * at + own))
  }

  expect bars_drawn(columns, each(none, 7)) == Set.of(columns.flatten()).size
}

test "a combination that's omitted breaks no set" {
  columns = shuffled_stretches(seed: each(0..3), length: 200, set_count: each(6, 150))
  set_count = Set.of(columns.flatten()).size
  rare =
    random_columns(seed: 0, count: 20, set_count, chance: 0.5).filter(sets => not columns.has(sets))
  sets = sets_with(columns, rare)
  expect tight_chart(sets, columns.size + rare.size, none).tracks.any(track => track.bars.size > 1)
  expect tight_chart(sets, columns.size, none).tracks.all(track => track.bars.size == 1)
}

// The same columns, but one more set is in two of them, so no order may be left that breaks none.
test "one stray set costs at most one break, though some columns have many sets of their own" {
  var columns = with_stray(shuffled_stretches(seed: each(0..3), length: 200, set_count: 100))
  for at in 0..columns.size by 2 {
    columns[at].extend(List.filled_by(20, own => 101 + 20 * at + own))
  }

  expect breaks_drawn(columns, none) <= 1
}

// A set that's in just one column is one bar in any order. Each column has its own count, so that
// the added sets decide no tie.
test "sets that are in just one column don't move any column" (seed: u16, focus: u8?) {
  plain = random_columns(seed, count: 16 + Int(seed) % 16, set_count: 12, chance: 0.3)
  var rng = random.new(seed), sets = List.filled(12, set_of([]))
  var own = List<NamedSet<Int>>()
  for at, owners in plain {
    items = List.filled_by(at + 1, item => 100 * at + item)
    for set in owners { sets[set].items.extend(items) }
    own.grow_by(rng.below(10), set_of(items))
  }

  chosen = focus.map(pick => Int(pick) % 12)
  expect tight_chart(sets + own, plain.size, chosen).columns.map(column => column.items[0])
    == tight_chart(sets, plain.size, chosen).columns.map(column => column.items[0])
}

// Every other column becomes a family of columns, which have many sets that no others are in. Side
// by side, where that column was, they'd break nothing.
test "one stray set costs at most one break, whatever sets a few columns keep to themselves" {
  line = with_stray(shuffled_stretches(seed: each(0..4), length: 120, set_count: 60))
  family_size = each(1..=3)
  var columns = List<List<Int>>()
  for at, sets in line {
    if at % 2 == 1 {
      columns.push(sets)
      continue
    }

    first = 61 + 30 * at
    shared = List.filled_by(20, set => first + set)
    for member in 0..family_size { columns.push(sets + shared + [first + 20 + member]) }
  }

  expect breaks_drawn(columns, each(none, 7)) <= 1
}

test "one stray set costs at most one break, though clumps of columns are unlike the others" {
  expect breaks_drawn(with_stray(clumped_stretches(seed: 1, clump_size: 10)), none) <= 1
}

// The search isn't exact, so this asks how often it finds an order that's known to exist.
test "four charts in five get the best order, whatever the size of their clumps" {
  set_time_limit(120s)

  breaks = List.filled_by(20, seed => {
    focus: Int? = if seed % 3 == 0 { 7 } else { none }
    breaks_drawn(with_stray(clumped_stretches(seed, clump_size: 2 + seed)), focus)
  })

  expect breaks.count(each => each > 1) <= 4
}
