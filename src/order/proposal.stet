// Proposes an order for the columns, an island at a time.
//
// Each column is given as the list of its sets. An order lists their positions from left to right.

import graph { UnionFind }
import ../runs { breaks }
import ./methods
import ./second_try
import ./tangles
import ./unbroken

pub fn propose(columns: [[Int]], focus: Int?, focus_first: Bool) -> List<Int> {
  order = order_by_islands(columns, focus, focus_first)

  // The focus gives up the edge if that's all that stands in the way of a chart with no break.
  if focus_first and breaks(order.map(at => columns[at])) > 0 and can_be_unbroken(columns) {
    return order_by_islands(columns, focus, focus_first: false)
  }

  order
}

fn order_by_islands(columns: [[Int]], focus: Int?, focus_first: Bool) -> List<Int> {
  leads = columns.map(sets => focus_first and focus is some(set) and sets.has(set))
  islands(columns, starting_order(columns, focus)).flat_map(island => {
    found = methods.order_part(columns, island, focus, leads)
    var order = second_try.improve(columns, found, focus, leads)
    if is_backward(order, island, leads) { order.reverse() }
    order
  })
}

// Either direction has the same bars, so an island starts from the end whose column came first in
// the starting order, unless just one of its ends leads.
fn is_backward(order: [Int], island: [Int], leads: [Bool]) -> Bool {
  (first, last) = (order[0], order[order.size - 1])
  leads[first] == leads[last] and island.first_where(at => at == first or at == last) != first
}

// The columns as they're given, but with the focus's first one in front. That puts its island at
// the left, and settles ties in its favor.
fn starting_order(columns: [[Int]], focus: Int?) -> List<Int> {
  var order = List.filled_by(columns.size, at => at)
  if focus is some(set) and columns.find_where(sets => sets.has(set)) is some(at) {
    order[..at + 1].rotate_right(1)
  }

  order
}

// Splits the columns into groups that have no set in common. Ordering each by itself costs no bars,
// makes the problems smaller, and lets the sets of different groups share rows.
fn islands(columns: [[Int]], order: [Int]) -> List<List<Int>> {
  var linked = UnionFind.new()
  for sets in columns {
    for set in sets { _ = linked.union(Size(sets[0]), Size(set)) }
  }

  roots = columns.map(sets => linked.find(Size(sets[0])))
  order.group_by(at => roots[at]).values()
}

// True if some order of the columns breaks no set.
fn can_be_unbroken(columns: [[Int]]) -> Bool {
  islands(columns, List.filled_by(columns.size, at => at)).all(island => {
    tangles.find(island.map(at => columns[at])).all(tangle => unbroken.line_up(tangle) is not none)
  })
}
