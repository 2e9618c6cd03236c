// Proposes an order for the columns, an island at a time.

import bitset { BitSet }
import graph { UnionFind }
import ./methods
import ./puzzle { Puzzle }
import ./second_try
import ./tangles
import ./unbroken

pub fn propose(puzzle: Puzzle) -> List<Int> {
  order = order_by_islands(puzzle)

  // The focus gives up the edge if that's all that stands in the way of a chart with no break.
  if puzzle.is_led() and puzzle.breaks(order) > 0 and can_be_unbroken(puzzle) {
    return order_by_islands(Puzzle { ..puzzle, leaders: BitSet.new() })
  }

  order
}

fn order_by_islands(puzzle: Puzzle) -> List<Int> {
  islands(puzzle).flat_map(island => {
    var order = second_try.improve(puzzle, methods.order_island(puzzle, island))
    if is_backward(order, island, puzzle.leaders) { order.reverse() }
    order
  })
}

// Splits the columns into groups that have no set in common. Ordering each by itself costs no bars,
// makes the problems smaller, and lets the sets of different groups share rows. The groups, and the
// positions in each, follow the starting order.
fn islands(puzzle: Puzzle) -> List<List<Int>> {
  var linked = UnionFind.new()
  for sets in puzzle.columns {
    for set in sets { _ = linked.union(Size(sets[0]), Size(set)) }
  }

  roots = puzzle.columns.map(sets => linked.find(Size(sets[0])))
  starting_order(puzzle).group_by(at => roots[at]).values()
}

// The columns as they're given, but with the focus's first one in front. That puts its island at
// the left, and settles ties in its favor.
fn starting_order(puzzle: Puzzle) -> List<Int> {
  var order = List.filled_by(puzzle.columns.size, at => at)
  if order.find_where(at => puzzle.is_in_focus(at)) is some(first) {
    order[..first + 1].rotate_right(1)
  }

  order
}

// Either direction has the same bars, so an island starts from the end whose column came first in
// the starting order, unless just one of its ends leads.
fn is_backward(order: [Int], island: [Int], leaders: BitSet) -> Bool {
  (first, last) = (order[0], order[order.size - 1])
  leaders.has(first) == leaders.has(last)
    and island.first_where(at => at == first or at == last) != first
}

// True if some order of the columns breaks no set.
fn can_be_unbroken(puzzle: Puzzle) -> Bool {
  islands(puzzle).all(island => {
    tangles.find(island.map(at => puzzle.columns[at]))
      .all(tangle => unbroken.line_up(tangle) is not none)
  })
}
