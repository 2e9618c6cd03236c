// Orders columns so that the sets form few bars.

import bitset { BitSet }
import graph { UnionFind }
import ../../setbars { Combination }
import ../rules { breaks_no_set, comes_first, is_largest_first, is_unbroken }
import ../runs { Run, runs_by_set }
import ./costs { Costs }
import ./exact
import ./rejoin
import ./search
import ./tangles { Tangle }
import ./unbroken

// The order in which omitted combinations are listed, and from which that of the columns is found.
// It doesn't depend on the order that's given, so the lots have no say in either.
pub fn by_size_and_sets<Item: Owned>(take all: List<Combination<Item>>) -> List<Combination<Item>> {
  claim is_permutation(result, old all) and is_largest_first(result)
  claim if is_largest_first(old all) { result.first()?.items.size == (old all).first()?.items.size }

  all.sort_by(each => (-each.items.size, each.sets[..]))
  all
}

// Returns the columns from left to right.
//
// The searches only propose a rank for each column. The rules that users rely on are kept here, so
// no change to a search can lose a column, break the focus, or leave it off the edge of a chart
// that has a broken set.
pub fn arrange<Item: Owned>(
  take shown: List<Combination<Item>>,
  focus: Int?,
  focus_first: Bool,
) -> List<Combination<Item>> {
  claim is_permutation(result, old shown)
  claim if focus is some(set) { is_unbroken(set, result) }
  claim if focus_first and focus is some(set) { comes_first(set, result) or breaks_no_set(result) }

  var columns = by_size_and_sets(shown)
  memberships = columns.map(column => column.sets[..])
  var order = propose(memberships, focus, focus_first)

  // The focus gives up the edge if that's all that stands in the way of a chart with no break.
  if focus_first and breaks(order.map(at => memberships[at])) > 0 and can_be_unbroken(memberships) {
    order = propose(memberships, focus, focus_first: false)
  }

  var ranks = Map<List<Int>, Int>()
  for rank, at in order { ranks[columns[at].sets] = rank }
  columns.sort_by(column => ranks[column.sets])
  if focus is some(set) and has_broken_set(columns) {
    gather(edit columns, set, to_start: focus_first)
  }

  columns
}

fn has_broken_set<Item: Owned>(columns: [Combination<Item>]) -> Bool {
  claim result or breaks_no_set(columns)

  runs_of_each(columns.map(column => column.sets[..])).any(runs => runs.size > 1)
}

// Returns how many more bars there are than sets, with the columns in the order given.
fn breaks(columns: [[Int]]) -> Int { runs_of_each(columns).sum(runs => max(runs.size - 1, 0)) }

fn runs_of_each(columns: [[Int]]) -> List<List<Run>> {
  last_set = columns.filter_map(sets => sets.max()).max() else 0
  runs_by_set(columns, last_set + 1)
}

// True if some order of the columns breaks no set.
fn can_be_unbroken(columns: [[Int]]) -> Bool {
  islands(columns, List.filled_by(columns.size, at => at)).all(island => {
    tangles.find(island.map(at => columns[at])).all(tangle => unbroken.line_up(tangle) is not none)
  })
}

// Moves all of a set's columns up to its first one, or to the start. If they're already there, this
// changes nothing.
fn gather<Item: Owned>(edit columns: [Combination<Item>], set: Int, to_start: Bool = false) {
  claim is_permutation(columns, old columns) and is_unbroken(set, columns)
  claim if to_start { comes_first(set, columns) }

  first = columns.find_where(column => to_start or column.sets.has(set)) else return
  columns[first..].sort_by(column => not column.sets.has(set))
}

// Each column is given as the list of its sets. Returns their positions, from left to right.
fn propose(columns: [[Int]], focus: Int?, focus_first: Bool) -> List<Int> {
  leads = columns.map(sets => focus_first and focus is some(set) and sets.has(set))
  islands(columns, starting_order(columns, focus)).flat_map(island => {
    var order = order_part(columns, island, focus, leads)
    if focus is some(set) and is_worth_another_try(order, columns, set) {
      other = order_as_with_no_focus(columns, island, set, leads)
      if breaks(other.map(at => columns[at])) < breaks(order.map(at => columns[at])) {
        order = other
      }
    }

    // Either direction has the same bars, so start from the end whose column came first, unless
    // just one of them leads.
    (first, last) = (order[0], order[order.size - 1])
    earlier = island.first_where(at => at == first or at == last)
    if earlier == last and leads[last] == leads[first] { order.reverse() }
    order
  })
}

// The columns as they're given, but with the focus's first one in front. That puts its island at
// the left, and settles ties in its favor.
fn starting_order(columns: [[Int]], focus: Int?) -> List<Int> {
  var order = List.filled_by(columns.size, at => at)
  if focus is some(set) and columns.find_where(sets => sets.has(set)) is some(at) {
    order[..at + 1].rotate_right(1)
  }

  order
}

// Splits the columns into groups that have no set in common. Ordering each by itself costs no bars,
// makes the problems smaller, and lets the sets of different groups share rows.
fn islands(columns: [[Int]], order: [Int]) -> List<List<Int>> {
  var linked = UnionFind.new()
  for sets in columns {
    for set in sets { _ = linked.union(Size(sets[0]), Size(set)) }
  }

  roots = columns.map(sets => linked.find(Size(sets[0])))
  order.group_by(at => roots[at]).values()
}

// Returns the given positions in a good order. `leads` says of each column whether it has to come
// before those that don't.
fn order_part(columns: [[Int]], given: [Int], focus: Int?, leads: [Bool]) -> List<Int> {
  (own, own_leads) = (given.map(at => columns[at]), given.map(at => leads[at]))
  order = if own.size <= exact.max_columns {
    order_whole(own, focus, own_leads)
  } else {
    order_by_tangles(own, focus, own_leads)
  }

  order.map(at => given[at])
}

// A search that has to keep the focus whole can go far astray. Only the focus's island is affected,
// and only if it's too large for the exact method. An order with no break would have been found.
fn is_worth_another_try(order: [Int], columns: [[Int]], focus: Int) -> Bool {
  order.size > exact.max_columns
    and order.any(at => columns[at].has(focus))
    and breaks(order.map(at => columns[at])) > 1
}

// Returns the order that an island would get with no focus. If that breaks the focus, its columns
// are gathered at their middle one, and any that lead are then moved to the start.
fn order_as_with_no_focus(columns: [[Int]], island: [Int], focus: Int, leads: [Bool]) -> List<Int> {
  // What a search finds depends on its starting order, so this undoes the focus's say in that.
  var order = order_part(columns, island.sorted(), none, columns.map(_ => false))

  is_focus = columns.map(sets => sets.has(focus))
  places = List.filled_by(order.size, place => place).filter(place => is_focus[order[place]])
  middle = places[places.size / 2]
  order[..middle].sort_by(at => is_focus[at])
  order[middle..].sort_by(at => not is_focus[at])

  if not is_mixed(order.map(at => leads[at])) { return order }
  rejoin.best_order(order.map(at => columns[at]), order.map(at => leads[at])).map(at => order[at])
}

// Orders columns without splitting them up, and exactly if they're few enough.
fn order_whole(columns: [[Int]], focus: Int?, leads: [Bool]) -> List<Int> {
  is_small = columns.size <= exact.max_columns
  if is_mixed(leads) {
    if is_small { return exact.best_order(Costs.led_by(columns, leads)) }
    return search.good_order_led_by(columns, focus, leads)
  }

  costs = Costs.new(columns, focus)
  if is_small { exact.best_order(costs) } else { search.good_order(costs) }
}

// If all lead or none does, any order will do.
fn is_mixed(leads: [Bool]) -> Bool { leads.has(true) and leads.has(false) }

// A block leads if any of its columns does. Where the focus lies within one block of a tangle, that
// block has to come first for the focus to.
fn order_by_tangles(columns: [[Int]], focus: Int?, leads: [Bool] = []) -> List<Int> {
  var leading = BitSet.new()
  for at, does_lead in leads {
    if does_lead { leading.add(at) }
  }

  lineups = tangles.find(columns).map(tangle => {
    lineup = unbroken.line_up(tangle) else return order_blocks(tangle, focus, leading)
    lead_with(leading, lineup, columns)
  })

  tangles.nest(lineups, columns.size, leading)
}

// Takes a tangle's blocks in the order that breaks no set, and puts those that lead first. This is
// exact and needs no search, however many there are.
fn lead_with(leading: BitSet, take lineup: List<BitSet>, columns: [[Int]]) -> List<BitSet> {
  leads = lineup.map(block => block.has_any(leading))
  if not is_mixed(leads) or leads[0] { return lineup }
  if leads[leads.size - 1] { return lineup.reversed() }

  // Any column can stand for its block, as a set from outside the tangle is in one block or in all.
  samples = lineup.map(block => columns[block.last() else panic("no block is empty")])
  rejoin.best_order(samples, leads).map(at => lineup[at])
}

// Orders the blocks of a tangle in which some set has to break.
fn order_blocks(tangle: Tangle, focus: Int?, leading: BitSet) -> List<BitSet> {
  blocks = tangle.blocks()
  memberships = blocks.keys()
  leads = blocks.map((_, block) => block.has_any(leading))
  order_whole(memberships.map(sets => sets[..]), focus, leads).map(at => blocks.value_at(at))
}
