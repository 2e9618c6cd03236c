// Packs sets into shared rows.

import bitset { BitSet }
import ./rules { are_disjoint }

// What a set needs of a row: the stretch from its left up to its right. The combinations are all
// those that it's in, by number, including the omitted ones.
pub data Footprint { left: Int, right: Int, combinations: List<Size> }

type Row { right: Int, combinations: BitSet }

// If a combination keeps the set out of this row, that becomes the set's blocker.
fn Row.has_room_for(self, set: Footprint, edit blocker: Int) -> Bool {
  claim result == @admits(set)

  shared = set.combinations.first_where(number => @combinations.has(number))
  if shared is some(number) { blocker = number }
  shared is none and @right <= set.left
}

fn Row.add(edit self, set: Footprint) {
  claim @holds(set) and @right >= old @right
  claim every number: Size {
    if (old self).combinations.has(number) { @combinations.has(number) }
  }

  @right = max(@right, set.right)
  for number in set.combinations { @combinations.add(number) }
}

// Returns a row for each set. Going from left to right, each takes the first row that has room.
// That uses the fewest rows, unless sets that are apart on the chart meet in an omitted
// combination.
pub fn pack(sets: [Footprint]) -> List<Int> {
  claim result.size == sets.size
  claim every row in result {
    0 <= row < sets.size and every above in 0..row { result.has(above) }
  }

  claim every a in 0..sets.size {
    every b in 0..sets.size {
      if a != b and result[a] == result[b] { can_share(sets[a], sets[b]) }
    }
  }

  // Each row is finished before the next is begun. That gives every set the same row, and a bit for
  // each combination is only needed for one row, and not for thousands.
  order = sets.sorted_indexes((a, b) => a.left < b.left)
  var waiting = BitSet.new().complement(below: sets.size)
  var row_count = 0, row_of = List.filled(sets.size, -1), blockers = List.filled(sets.size, -1)
  for first in 0..sets.size {
    invariant row_of.size == sets.size and 0 <= row_count <= first
    invariant every turn: Int {
      if waiting.has(turn) { first <= turn < sets.size }
    }

    invariant every turn in 0..sets.size {
      if waiting.has(turn) {
        row_of[order[turn]] == -1
      } else {
        0 <= row_of[order[turn]] < row_count
      }
    }

    invariant every row in 0..row_count {
      any at in order { row_of[at] == row }
    }

    invariant every a in 0..sets.size {
      every b in 0..sets.size {
        if a != b and row_of[order[a]] == row_of[order[b]] >= 0 {
          can_share(sets[order[a]], sets[order[b]])
        }
      }
    }

    if not waiting.has(first) { continue }
    turns = fill_row(sets, order, first, waiting, edit blockers)
    spec were_waiting = waiting
    spec earlier_rows = row_of
    for done, turn in turns {
      invariant every other: Int {
        waiting.has(other) == (were_waiting.has(other) and not turns[..done].has(other))
      }

      invariant row_of.size == sets.size and every other, at in order {
        row_of[at] == if turns[..done].has(other) { row_count } else { earlier_rows[at] }
      }

      row_of[order[turn]] = row_count
      waiting.remove(turn)
    }

    row_count += 1
  }

  row_of
}

// `order` has the sets from left to right, and a set's turn is its position there. Returns the
// turns of the waiting sets that go in a row which starts with `first`.
//
// A set's blocker often keeps it out of thousands of rows, so that's tried before its other
// combinations are read.
fn fill_row(
  sets: [Footprint],
  order: [Int],
  first: Size,
  waiting: BitSet,
  edit blockers: [Int],
) -> List<Size> {
  proved require waiting.has(first)
  claim result.has(first) and every turn in result { waiting.has(turn) }
  claim every a in result {
    every b in result {
      if a != b { can_share(sets[order[a]], sets[order[b]]) }
    }
  }

  var row = Row { right: sets[order[first]].left, combinations: BitSet.new() }
  var turns = List<Size>(), turn = first
  loop {
    invariant waiting.has(turn) and row.admits(sets[order[turn]])
    invariant every taken in turns { waiting.has(taken) and row.holds(sets[order[taken]]) }

    row.add(sets[order[turn]])
    turns.push(turn)

    // Skip the sets that start before this one ends, which may be nearly all of them.
    from = turn + 1 + order[turn + 1..].partition_point(at => sets[at].left < row.right)
    later = waiting.iter_from(from).first_where(next => {
      not row.combinations.has(blockers[next])
        and row.has_room_for(sets[order[next]], edit blockers[next])
    })

    turn = later else return turns
  }
}

pub spec fn can_share(a: Footprint, b: Footprint) -> Bool {
  (a.right <= b.left or b.right <= a.left) and are_disjoint(a.combinations, b.combinations)
}

spec fn Row.admits(self, set: Footprint) -> Bool {
  @right <= set.left and every number in set.combinations { not @combinations.has(number) }
}

spec fn Row.holds(self, set: Footprint) -> Bool {
  set.right <= @right and every number in set.combinations { @combinations.has(number) }
}
