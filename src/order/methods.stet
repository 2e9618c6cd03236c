// Orders one island, by the best method that its size allows. A large one is split into tangles.
// Each of those is lined up with no break if it can be, and otherwise ordered exactly or by a
// search.

import bitset { BitSet }
import ./costs { Costs }
import ./exact
import ./puzzle { Puzzle, positions_where }
import ./rejoin
import ./search
import ./tangles { Tangle }
import ./unbroken

// Takes the positions of an island's columns in their starting order, and returns them in a good
// one.
pub fn order_island(puzzle: Puzzle, island: [Int]) -> List<Int> {
  columns = island.map(at => puzzle.columns[at])
  leaders = positions_where(island.size, at => puzzle.leaders.has(island[at]))
  own = Puzzle { columns, focus: puzzle.focus, leaders }
  order = if columns.size <= exact.max_columns { order_whole(own) } else { order_by_tangles(own) }
  order.map(at => island[at])
}

// Orders columns without splitting them up, and exactly if they're few enough.
fn order_whole(puzzle: Puzzle) -> List<Int> {
  is_small = puzzle.columns.size <= exact.max_columns
  if puzzle.is_led() {
    if is_small {
      return exact.best_order(Costs.led_by(puzzle.columns, puzzle.leaders))
    }

    return search.good_order_led_by(puzzle.columns, puzzle.focus, puzzle.leaders)
  }

  costs = Costs.new(puzzle.columns, puzzle.focus)
  if is_small { exact.best_order(costs) } else { search.good_order(costs) }
}

// A block leads if any of its columns does. Where the focus lies within one block of a tangle, that
// block has to come first for the focus to.
fn order_by_tangles(puzzle: Puzzle) -> List<Int> {
  lineups = tangles.find(puzzle.columns).map(tangle => {
    lineup = unbroken.line_up(tangle) else return order_blocks(puzzle, tangle)
    leading_blocks_first(puzzle, lineup)
  })

  tangles.nest(lineups, puzzle.columns.size, puzzle.leaders)
}

// Takes a tangle's blocks in the order that breaks no set, and puts those that lead first. This is
// exact and needs no search, however many there are.
fn leading_blocks_first(puzzle: Puzzle, take lineup: List<BitSet>) -> List<BitSet> {
  leaders = positions_where(lineup.size, at => lineup[at].has_any(puzzle.leaders))
  if leaders.is_empty() or leaders.has(0) { return lineup }
  if leaders.has(lineup.size - 1) { return lineup.reversed() }

  // Any column can stand for its block, as a set from outside the tangle is in one block or in all.
  rejoin.leaders_first(
    lineup,
    block => puzzle.columns[block.last() else panic("no block is empty")],
    block => block.has_any(puzzle.leaders),
  )
}

// Orders the blocks of a tangle in which some set has to break, as if each were one column.
fn order_blocks(puzzle: Puzzle, tangle: Tangle) -> List<BitSet> {
  blocks = tangle.blocks()
  memberships = blocks.keys()
  columns = memberships.map(sets => sets[..])
  leaders = positions_where(blocks.size, at => blocks.value_at(at).has_any(puzzle.leaders))
  order_whole(Puzzle { columns, focus: puzzle.focus, leaders }).map(at => blocks.value_at(at))
}
