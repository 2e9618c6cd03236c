// A search that has to keep the focus whole can go far astray. So the focus's island is also
// ordered as it would be with no focus, and the focus is mended afterward.

import ./exact
import ./methods
import ./puzzle { Puzzle }
import ./rejoin

// Takes an island's order, and returns the second try instead if that has fewer bars.
pub fn improve(puzzle: Puzzle, take order: List<Int>) -> List<Int> {
  if not is_worth_trying(puzzle, order) { return order }

  // What a search finds depends on its starting order. The focus had a say in that, and going back
  // to the order of the positions undoes it.
  with_no_focus = Puzzle.new(puzzle.columns, focus: none, focus_first: false)
  other = mend_focus(puzzle, methods.order_island(with_no_focus, order.sorted()))
  if puzzle.breaks(other) < puzzle.breaks(order) { other } else { order }
}

// Only the focus's island is affected, and only if it's too large for the exact method. An order
// with no break would have been found, so one with a single break can't be beaten.
fn is_worth_trying(puzzle: Puzzle, order: [Int]) -> Bool {
  order.size > exact.max_columns
    and order.any(at => puzzle.is_in_focus(at))
    and puzzle.breaks(order) > 1
}

// Gathers the focus's columns at their middle one, and then moves any leaders to the start.
fn mend_focus(puzzle: Puzzle, take order: List<Int>) -> List<Int> {
  in_focus = List.filled_by(puzzle.columns.size, at => puzzle.is_in_focus(at))
  places = List.filled_by(order.size, place => place).filter(place => in_focus[order[place]])
  middle = places[places.size / 2]
  order[..middle].sort_by(at => in_focus[at])
  order[middle..].sort_by(at => not in_focus[at])

  rejoin.leaders_first(order, at => puzzle.columns[at], at => puzzle.leaders.has(at))
}
