// Helpers for the tests of column orders. They count bars directly, and know nothing of costs.

import bitset { BitSet }
import random

pub fn slices(columns: [List<Int>]) -> List<[Int]> { columns.map(sets => sets[..]) }

pub fn bars_of(set: Int, columns: [List<Int>], order: [Int]) -> Int {
  order.chunks_by(at => columns[at].has(set)).count(chunk => columns[chunk[0]].has(set))
}

pub fn bar_count(columns: [List<Int>], order: [Int]) -> Int {
  expect order.sorted() == List.filled_by(columns.size, at => at)
  Set.of(columns.flatten()).keys().sum(set => bars_of(set, columns, order))
}

// Tries every order that starts as given, and that leaves the focus unbroken.
pub fn fewest_bars(columns: [List<Int>], focus: Int?, start: [Int] = []) -> Int? {
  if focus is some(set) and bars_of(set, columns, start) > 1 { return none }
  if start.size == columns.size { return bar_count(columns, start) }
  List
    .filled_by(columns.size, at => at)
    .filter(at => not start.has(at))
    .filter_map(at => fewest_bars(columns, focus, start + [at]))
    .min()
}

// The positions of the columns that are in the set.
pub fn in_set(set: Int, columns: [List<Int>]) -> BitSet {
  subset(columns.size, at => columns[at].has(set))
}

pub fn subset(count: Size, is_in: fn(Size) -> Bool) -> BitSet {
  BitSet.of(List.filled_by(count, at => Size(at)).filter(at => is_in(at)))
}

pub fn starts_with_leaders(order: [Int], leaders: BitSet) -> Bool {
  order.map(at => not leaders.has(at)).is_sorted()
}

// Tries every order that starts as given, and that has the leading columns first.
pub fn fewest_bars_led_by(columns: [List<Int>], leaders: BitSet, start: [Int] = []) -> Int? {
  if not starts_with_leaders(start, leaders) { return none }
  if start.size == columns.size { return bar_count(columns, start) }
  List
    .filled_by(columns.size, at => at)
    .filter(at => not start.has(at))
    .filter_map(at => fewest_bars_led_by(columns, leaders, start + [at]))
    .min()
}

// Returns different columns, each of which is in a set with the given chance, and in at least one.
pub fn random_columns(seed: Int, count: Int, set_count: Int, chance: F64) -> List<List<Int>> {
  var rng = random.new(seed), columns = Set<List<Int>>()
  while columns.size < count {
    sets = List.filled_by(set_count, set => set).filter(_ => rng.chance(chance))
    if not sets.is_empty() { columns.add(sets) }
  }

  columns.keys()
}

// Returns every combination of some sets. A Gray code orders them with one bar's end at each step.
pub fn every_combination(set_count: Int) -> List<List<Int>> {
  List.filled_by((1 << set_count) - 1, at => {
    List.filled_by(set_count, set => set).filter(set => (((at + 1) >> set) & 1) == 1)
  })
}

// Returns the columns of some sets that are each one stretch of a line, in a random order.
pub fn shuffled_stretches(seed: Int, length: Int, set_count: Int) -> List<List<Int>> {
  var rng = random.new(seed)
  line = stretches(edit rng, length, set_count)
  shuffled(edit rng, line)
}

// The same for 300 sets, but the line also has clumps of so many columns, which share 30 more sets.
// The stretches run into and out of the clumps, so these can't be ordered by themselves.
pub fn clumped_stretches(seed: Int, clump_size: Int) -> List<List<Int>> {
  var rng = random.new(seed)
  var line = stretches(edit rng, 200, 300)
  for start in 0..200 - clump_size by clump_size + 2 {
    shared = List.filled_by(30, set => 300 + 30 * start + set)
    for at in start..start + clump_size { line[at].extend(shared) }
  }

  shuffled(edit rng, line)
}

pub fn stretches(edit rng: random.Rng, length: Int, set_count: Int) -> List<List<Int>> {
  var line = List.filled(length, List<Int>())
  for set in 0..set_count {
    start = rng.below(length)
    longest = if rng.chance(0.2) { length } else { 6 }
    for at in start..min(length, start + 1 + rng.below(longest)) { line[at].push(set) }
  }

  line
}

pub fn shuffled(edit rng: random.Rng, line: [List<Int>]) -> List<List<Int>> {
  var columns = Set.of(line.filter(sets => not sets.is_empty())).keys()
  rng.shuffle(edit columns)
  columns
}

// Adds a set that's in two columns. Where no set had to break before, only that one has to now.
pub fn with_stray(take columns: List<List<Int>>) -> List<List<Int>> {
  stray = unused_set(columns)
  for at in 0..2 { columns[at].push(stray) }
  columns
}

// Adds three columns that make a ring, apart from the others. Then no order of the chart leaves
// every set unbroken.
pub fn with_ring(columns: [List<Int>]) -> List<List<Int>> {
  set = unused_set(columns)
  columns + [[set, set + 1], [set + 1, set + 2], [set, set + 2]]
}

fn unused_set(columns: [List<Int>]) -> Int { (columns.flatten().max() else 0) + 1 }
