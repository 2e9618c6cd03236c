// A search that has to keep the focus whole can go far astray. So the focus's island is also
// ordered as it would be with no focus, and the focus is mended afterward.

import ../runs { breaks }
import ./exact
import ./methods { is_mixed }
import ./rejoin

// Takes an island's order, and returns the second try if that has fewer bars.
pub fn improve(columns: [[Int]], take order: List<Int>, focus: Int?, leads: [Bool]) -> List<Int> {
  set = focus else return order
  if not is_worth_trying(order, columns, set) { return order }

  // What a search finds depends on its starting order. The focus had a say in that, and going back
  // to the order of the positions undoes it.
  var other = methods.order_part(columns, order.sorted(), none, columns.map(_ => false))
  gather_at_middle(edit other, columns.map(sets => sets.has(set)))
  if is_mixed(other.map(at => leads[at])) {
    other = rejoin.best_order(other, at => columns[at], at => leads[at])
  }

  if breaks(other.map(at => columns[at])) < breaks(order.map(at => columns[at])) {
    other
  } else {
    order
  }
}

// Only the focus's island is affected, and only if it's too large for the exact method. An order
// with no break would have been found, so one with a single break can't be beaten.
fn is_worth_trying(order: [Int], columns: [[Int]], focus: Int) -> Bool {
  order.size > exact.max_columns
    and order.any(at => columns[at].has(focus))
    and breaks(order.map(at => columns[at])) > 1
}

// Moves all of the focus's columns up to its middle one.
fn gather_at_middle(edit order: [Int], is_focus: [Bool]) {
  places = List.filled_by(order.size, place => place).filter(place => is_focus[order[place]])
  middle = places[places.size / 2]
  order[..middle].sort_by(at => is_focus[at])
  order[middle..].sort_by(at => not is_focus[at])
}
