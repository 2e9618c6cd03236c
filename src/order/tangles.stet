// Splits the ordering of columns into smaller problems, at no cost in bars.
//
// Two sets cross if they share a column and neither contains the other. A tangle is some sets that
// are linked by crossings, and a block is the columns that are in just the same sets of a tangle.
// Any two tangles are either apart, or one lies within a single block of the other. So each
// tangle's blocks can be put in order by themselves, and no tangle need break another's sets.

import bitset { BitSet }

// A small set's columns are also listed, as that's quicker to read than a bit for every column.
pub data Member { set: Int, columns: BitSet, listed: List<Size>? }

// A BitSet is read a word at a time. So a list is the quicker if it has fewer columns than a BitSet
// of all the columns has words.
const columns_per_word = 64

// Each set after the first crosses an earlier one.
pub data Tangle { members: List<Member>, columns: BitSet }

// Each column is given as the list of its sets. A tangle comes before any that lie within it.
pub fn find(columns: [[Int]]) -> List<Tangle> {
  var waiting = members(columns), found = List<Tangle>()

  // Gathering a tangle reads every waiting set, which is slow if thousands have the same columns.
  // So this remembers the columns of the sets that began one. A later set with the same columns is
  // alone, since if it crossed any set, that tangle would have taken it in.
  var began_a_tangle = Set<List<u64>>()
  while waiting.pop() is some(first) {
    is_new = began_a_tangle.add(first.columns.key())
    found.push(if is_new { tangle_of(first, edit waiting) } else { alone(first) })
  }

  found.sort_by(tangle => -tangle.columns.count())
  found
}

fn members(columns: [[Int]]) -> List<Member> {
  var by_set = Map<Int, BitSet>()
  for at, sets in columns {
    for set in sets { by_set.get_or_insert(set, BitSet.new()).add(at) }
  }

  // A set that's in just one column is one bar in any order.
  by_set.retain((_, own) => own.count() > 1)
  by_set.map((set, own) => {
    is_small = columns_per_word * own.count() < columns.size
    Member { set, columns: own, listed: if is_small { own.list() } else { none } }
  })
}

fn Member.crosses(self, other: BitSet) -> Bool {
  if @listed is some(few) and not few.any(column => other.has(column)) { return false }
  @columns.has_any(other) and not @columns.has_all(other) and not other.has_all(@columns)
}

fn alone(member: Member) -> Tangle { Tangle { members: [member], columns: member.columns } }

// Gathers all the waiting sets that one is linked to, and removes them from the list.
fn tangle_of(first: Member, edit waiting: List<Member>) -> Tangle {
  var tangle = alone(first)
  var added: List<BitSet> = [first.columns]
  while added.pop() is some(known) {
    for at in reverse 0..waiting.size {
      if not waiting[at].crosses(known) { continue }
      member = waiting.swap_remove(at)
      added.push(member.columns)
      tangle.columns.add_all(member.columns)
      tangle.members.push(member)
    }
  }

  tangle
}

// Returns each block's columns, by the tangle's sets that they're in.
pub fn Tangle.blocks(self) -> Map<List<Int>, BitSet> {
  var sets_of = Map<Size, List<Int>>()
  for member in @members {
    for column in member.columns.iter() { sets_of.get_or_insert(column, []).push(member.set) }
  }

  var blocks = Map<List<Int>, BitSet>()
  for column in @columns.iter() {
    blocks.get_or_insert(sets_of[column], BitSet.new()).add(column)
  }

  blocks
}

// What lies directly within a block, or within none, is tangles and columns by themselves. They go
// from left to right in the order of these cases.
//
// Only "leaders first" matters to the bars. The rest just settles ties, but callers' charts would
// change with it.
type Precedence =
  | leading_tangle
  | leading_column
  | last_leading_tangle  // The last tangle that `find` gave, if it has a leader.
  | other_column
  | other_tangle

// One step inward on the way to a column. Blocks are numbered from left to right, a tangle at a
// time.
type Step { precedence: Int, block: Int }

Step is Ordered

// Takes each tangle's blocks from left to right, with the tangles in the order that `find` gave.
// Returns the positions of the columns, from left to right. The leaders come first, if they do in
// each tangle.
pub fn nest(lineups: [List<BitSet>], column_count: Size, leaders: BitSet) -> List<Int> {
  // A column's address is the block that it's in, in each tangle from the outermost inward.
  var addresses = List.filled(column_count, List<Step>()), blocks_before = 0
  for number, blocks in lineups {
    precedence = tangle_precedence(
      has_leader: blocks.any(block => block.has_any(leaders)),
      is_last: number == lineups.size - 1,
    )

    for place, block in blocks {
      step = Step { precedence: Int(precedence), block: blocks_before + place }
      for column in block.iter() { addresses[column].push(step) }
    }

    blocks_before += blocks.size
  }

  // The last step is to the column itself. Columns with the same address stay in their order.
  for column, edit address in addresses {
    precedence: Precedence = if leaders.has(column) { :leading_column } else { :other_column }
    address.push(Step { precedence: Int(precedence), block: 0 })
  }

  addresses.sorted_indexes((a, b) => a < b)
}

table tangle_precedence(has_leader: Bool, is_last: Bool) -> Precedence {
  true  | false => :leading_tangle
  true  | true  => :last_leading_tangle
  false | _     => :other_tangle
}
