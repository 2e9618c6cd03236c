// Finds an order that breaks no set, whenever there is one. A search can miss it, and a reader
// would notice. This is the consecutive ones problem, solved as Fulkerson and Gross do.
//
// Two sets cross if they share a column and neither contains the other. Sets that are linked by
// crossings leave only one way to line up their columns, apart from reversing it. Any two such
// lineups are either apart, or one lies within a single block of the other.

import bitset { BitSet }

// Each column is given as the list of its sets. Returns their positions, from left to right.
pub fn order(columns: [[Int]]) -> List<Int>? {
  var waiting = columns_by_set(columns), lineups = List<Lineup>()
  while waiting.pop() is some(first) { lineups.push(try line_up(first, edit waiting)) }

  // A column's address is the block that it's in, in each lineup from the outermost inward.
  lineups.sort_by(lineup => -lineup.columns.count())
  var addresses = List.filled(columns.size, List<(Int, Int)>())
  for number, lineup in lineups {
    for place, block in lineup.blocks {
      for column in block.iter() { addresses[column].push((number, place)) }
    }
  }

  addresses.sorted_indexes((a, b) => a < b)
}

fn columns_by_set(columns: [[Int]]) -> List<BitSet> {
  var by_set = Map<Int, BitSet>()
  for at, sets in columns {
    for set in sets { by_set.get_or_insert(set, BitSet.new()).add(at) }
  }

  by_set.values()
}

fn crosses(a: BitSet, b: BitSet) -> Bool { a.has_any(b) and not a.has_all(b) and not b.has_all(a) }

// Blocks of columns, from left to right. The order within a block is still free.
type Lineup { blocks: List<BitSet>, columns: BitSet }

// Lines up a set with all the waiting sets that it's linked to, and removes those from the list.
fn line_up(first: BitSet, edit waiting: List<BitSet>) -> Lineup? {
  var lineup = Lineup { blocks: [first], columns: first }, added: List<BitSet> = [first]
  while added.pop() is some(known) {
    for at in reverse 0..waiting.size {
      if not crosses(known, waiting[at]) { continue }
      set = waiting.swap_remove(at)
      if not lineup.add(set) { return none }
      added.push(set)
    }
  }

  lineup
}

// Adds a set that crosses one that's here. Returns false if it can't be unbroken.
fn Lineup.add(edit self, set: BitSet) -> Bool {
  fresh = without(set, @columns)
  if not fresh.is_empty() {
    // New columns have to go at an end, and it's the one that the set runs right up to.
    (first, last) = @reach(set)
    goes_right = last == @blocks.size - 1 and (first == last or set.has_all(@blocks[last]))
    @blocks.insert(if goes_right { @blocks.size } else { 0 }, fresh)
    @columns.add_all(set)
  }

  (first, last) = @reach(set)
  if not @blocks[first + 1..last].all(block => set.has_all(block)) { return false }
  @split_out(last, set, to: last + 1)
  @split_out(first, set, to: first)
  true
}

// Returns the first and the last block that have any of the set's columns.
fn Lineup.reach(self, set: BitSet) -> (Int, Int) {
  first =
    @blocks.find_where(block => block.has_any(set)) else panic("the set crosses one that's here")
  last = @blocks.find_last_where(block => block.has_any(set)) else panic("there was a first")
  (first, last)
}

// Moves a block's columns that aren't in the set to a new block.
fn Lineup.split_out(edit self, at: Int, set: BitSet, to: Int) {
  outside = without(@blocks[at], set)
  if outside.is_empty() { return }
  @blocks[at].retain_all(set)
  @blocks.insert(to, outside)
}

fn without(take kept: BitSet, removed: BitSet) -> BitSet {
  kept.remove_all(removed)
  kept
}
