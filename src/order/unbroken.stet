// Finds an order that breaks no set, whenever there is one. A search can miss it, and a reader
// would notice. This is the consecutive ones problem, solved as Fulkerson and Gross do: a tangle
// leaves only one way to line up its blocks, apart from reversing it.

import bitset { BitSet }
import ./tangles { Tangle }

// Returns the tangle's blocks from left to right, or none if one of its sets has to break.
pub fn line_up(tangle: Tangle) -> List<BitSet>? {
  first = tangle.members[0].columns
  var lineup = Lineup { blocks: [first.list()], columns: first }
  for member in tangle.members[1..] {
    if not lineup.add(member.columns) { return none }
  }

  lineup.blocks.map(block => BitSet.of(block))
}

// Blocks of columns, from left to right. The order within a block is still free. They're lists, as
// most are small and a BitSet takes as long to read however few columns it has.
type Lineup { blocks: List<List<Size>>, columns: BitSet }

// Adds a set that crosses one that's here. Returns false if it can't be unbroken.
fn Lineup.add(edit self, set: BitSet) -> Bool {
  fresh = set.list().filter(column => not @columns.has(column))
  if not fresh.is_empty() {
    // New columns have to go at an end, and it's the one that the set runs right up to.
    (first, last) = @reach(set)
    goes_right = last == @blocks.size - 1 and (first == last or is_within(@blocks[last], set))
    @blocks.insert(if goes_right { @blocks.size } else { 0 }, fresh)
    @columns.add_all(set)
  }

  (first, last) = @reach(set)
  if not @blocks[first + 1..last].all(block => is_within(block, set)) { return false }
  @split_out(last, set, to: last + 1)
  @split_out(first, set, to: first)
  true
}

// Returns the first and the last block that have any of the set's columns.
fn Lineup.reach(self, set: BitSet) -> (Int, Int) {
  first =
    @blocks.find_where(block => meets(block, set)) else panic("the set crosses one that's here")
  last = @blocks.find_last_where(block => meets(block, set)) else panic("there was a first")
  (first, last)
}

// Moves a block's columns that aren't in the set to a new block.
fn Lineup.split_out(edit self, at: Int, set: BitSet, to: Int) {
  outside = @blocks[at].filter(column => not set.has(column))
  if outside.is_empty() { return }
  @blocks[at].retain(column => set.has(column))
  @blocks.insert(to, outside)
}

fn meets(block: [Size], set: BitSet) -> Bool { block.any(column => set.has(column)) }

fn is_within(block: [Size], set: BitSet) -> Bool { block.all(column => set.has(column)) }
