// Orders one island, by the best method that its size allows. A large one is split into tangles.
// Each of those is lined up with no break if it can be, and otherwise ordered exactly or by a
// search.

import bitset { BitSet }
import ./costs { Costs }
import ./exact
import ./rejoin
import ./search
import ./tangles { Tangle }
import ./unbroken

// Returns the given positions in a good order. `leads` says of each column whether it has to come
// before those that don't.
pub fn order_part(columns: [[Int]], given: [Int], focus: Int?, leads: [Bool]) -> List<Int> {
  (own, own_leads) = (given.map(at => columns[at]), given.map(at => leads[at]))
  order = if own.size <= exact.max_columns {
    order_whole(own, focus, own_leads)
  } else {
    order_by_tangles(own, focus, own_leads)
  }

  order.map(at => given[at])
}

// Orders columns without splitting them up, and exactly if they're few enough.
fn order_whole(columns: [[Int]], focus: Int?, leads: [Bool]) -> List<Int> {
  is_small = columns.size <= exact.max_columns
  if is_mixed(leads) {
    if is_small { return exact.best_order(Costs.led_by(columns, leads)) }
    return search.good_order_led_by(columns, focus, leads)
  }

  costs = Costs.new(columns, focus)
  if is_small { exact.best_order(costs) } else { search.good_order(costs) }
}

// If all lead or none does, any order will do.
pub fn is_mixed(leads: [Bool]) -> Bool { leads.has(true) and leads.has(false) }

// A block leads if any of its columns does. Where the focus lies within one block of a tangle, that
// block has to come first for the focus to.
fn order_by_tangles(columns: [[Int]], focus: Int?, leads: [Bool]) -> List<Int> {
  var leading = BitSet.new()
  for at, does_lead in leads {
    if does_lead { leading.add(at) }
  }

  lineups = tangles.find(columns).map(tangle => {
    lineup = unbroken.line_up(tangle) else return order_blocks(tangle, focus, leading)
    lead_with(leading, lineup, columns)
  })

  tangles.nest(lineups, columns.size, leading)
}

// Takes a tangle's blocks in the order that breaks no set, and puts those that lead first. This is
// exact and needs no search, however many there are.
fn lead_with(leading: BitSet, take lineup: List<BitSet>, columns: [[Int]]) -> List<BitSet> {
  leads = lineup.map(block => block.has_any(leading))
  if not is_mixed(leads) or leads[0] { return lineup }
  if leads[leads.size - 1] { return lineup.reversed() }

  // Any column can stand for its block, as a set from outside the tangle is in one block or in all.
  rejoin.best_order(
    lineup,
    block => columns[block.last() else panic("no block is empty")],
    block => block.has_any(leading),
  )
}

// Orders the blocks of a tangle in which some set has to break.
fn order_blocks(tangle: Tangle, focus: Int?, leading: BitSet) -> List<BitSet> {
  blocks = tangle.blocks()
  memberships = blocks.keys()
  leads = blocks.map((_, block) => block.has_any(leading))
  order_whole(memberships.map(sets => sets[..]), focus, leads).map(at => blocks.value_at(at))
}
