// What has to be ordered, and what the order has to do for the focus.

import bitset { BitSet }
import ../runs

// An order lists the positions of the columns, from left to right.
pub data Puzzle {
  columns: [[Int]],  // Each is given as the list of its sets.
  focus: Int?,       // The set that has to stay whole.
  leaders: BitSet,   // The positions of the columns that have to come before all the others.
}

// With `focus_first`, the focus's columns lead. Below this, only the leaders say what comes first.
pub fn Puzzle.new(columns: [[Int]], focus: Int?, focus_first: Bool) -> Puzzle {
  leaders =
    positions_where(columns.size, at => focus_first and focus is some(set) and columns[at].has(set))
  Puzzle { columns, focus, leaders }
}

// False if every column leads or none does, since any order then has the leaders first.
pub fn Puzzle.is_led(self) -> Bool { 0 < @leaders.count() < @columns.size }

pub fn Puzzle.is_in_focus(self, at: Int) -> Bool { @focus is some(set) and @columns[at].has(set) }

pub fn Puzzle.breaks(self, order: [Int]) -> Int { runs.breaks(order.map(at => @columns[at])) }

pub fn positions_where(count: Size, is_wanted: fn(Int) -> Bool) -> BitSet {
  var positions = BitSet.new()
  for at in 0..count {
    if is_wanted(at) { positions.add(at) }
  }

  positions
}
