// Orders columns so that the sets form few bars.

import bitset { BitSet }
import graph { UnionFind }
import ../../setbars { Combination }
import ../rules { is_unbroken }
import ./costs { Costs }
import ./exact
import ./search
import ./tangles { Tangle }
import ./unbroken

// The searches only propose a rank for each column. The rules that users rely on are kept here, so
// no change to a search can lose a column or break the focus.
pub fn arrange<Item: Owned>(edit columns: [Combination<Item>], focus: Int?) {
  claim is_permutation(columns, old columns)
  claim if focus is some(set) { is_unbroken(set, columns) }

  var ranks = Map<List<Int>, Int>()
  for rank, at in propose(columns.map(column => column.sets[..]), focus) {
    ranks[columns[at].sets] = rank
  }

  columns.sort_by(column => ranks[column.sets])
  if focus is some(set) { gather(edit columns, set) }
}

// Moves all of a set's columns up to its first one. If it's unbroken, this changes nothing.
fn gather<Item: Owned>(edit columns: [Combination<Item>], set: Int) {
  claim is_permutation(columns, old columns) and is_unbroken(set, columns)

  first = columns.find_where(column => column.sets.has(set)) else return
  columns[first..].sort_by(column => not column.sets.has(set))
}

// Each column is given as the list of its sets. Returns their positions, from left to right.
fn propose(columns: [[Int]], focus: Int?) -> List<Int> {
  islands(columns).flat_map(island => {
    var order = order_island(island.map(at => columns[at]), focus)

    // Either direction has the same bars, so start from the end whose column came first.
    if order[order.size - 1] < order[0] { order.reverse() }
    order.map(at => island[at])
  })
}

// Splits the columns into groups that have no set in common. Ordering each by itself costs no bars,
// makes the problems smaller, and lets the sets of different groups share rows.
fn islands(columns: [[Int]]) -> List<List<Int>> {
  var linked = UnionFind.new()
  for sets in columns {
    for set in sets { _ = linked.union(Size(sets[0]), Size(set)) }
  }

  positions = List.filled_by(columns.size, at => at)
  roots = columns.map(sets => linked.find(Size(sets[0])))
  positions.group_by(at => roots[at]).values()
}

fn order_island(columns: [[Int]], focus: Int?) -> List<Int> {
  if columns.size <= exact.max_columns { return exact.best_order(Costs.new(columns, focus)) }
  order_by_tangles(columns, focus)
}

fn order_by_tangles(columns: [[Int]], focus: Int?) -> List<Int> {
  lineups =
    tangles.find(columns).map(tangle => unbroken.line_up(tangle) else order_blocks(tangle, focus))
  tangles.nest(lineups, columns.size)
}

// Orders the blocks of a tangle in which some set has to break.
fn order_blocks(tangle: Tangle, focus: Int?) -> List<BitSet> {
  blocks = tangle.blocks()
  memberships = blocks.keys()
  costs = Costs.new(memberships.map(sets => sets[..]), focus)
  order = if blocks.size <= exact.max_columns {
    exact.best_order(costs)
  } else {
    search.good_order(costs)
  }

  order.map(at => blocks.value_at(at))
}
