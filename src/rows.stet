// Packs sets into shared rows.

import bitset { BitSet }
import ./rules { are_disjoint }

// What a set needs of a row: the stretch from its left up to its right. The combinations are all
// those that it's in, by number, including the omitted ones.
pub data Footprint { left: Int, right: Int, combinations: List<Size> }

type Row { number: Int, right: Int, combinations: BitSet }

fn Row.has_room_for(self, set: Footprint) -> Bool {
  @right <= set.left and not set.combinations.any(number => @combinations.has(number))
}

fn Row.add(edit self, set: Footprint) {
  claim @holds(set) and @right >= old @right and @number == old @number
  claim every number: Size {
    if (old self).combinations.has(number) { @combinations.has(number) }
  }

  @right = max(@right, set.right)
  for number in set.combinations { @combinations.add(number) }
}

// Returns a row for each set. Going from left to right, each takes the first row that has room.
// That uses the fewest rows, unless sets that are apart on the chart meet in an omitted
// combination.
pub fn pack(sets: [Footprint]) -> List<Int> {
  claim result.size == sets.size
  claim every row in result {
    0 <= row < sets.size and every above in 0..row { result.has(above) }
  }

  claim every a in 0..sets.size {
    every b in 0..sets.size {
      if a != b and result[a] == result[b] { can_share(sets[a], sets[b]) }
    }
  }

  // A row that reaches past every set's start is full, as each one with a piece is. Forgetting
  // those keeps the search short when thousands of sets have pieces.
  last_start = sets.map(set => set.left).max() else 0
  var open = List<Row>(), row_count = 0, row_of = List.filled(sets.size, 0)
  order = sets.sorted_indexes((a, b) => a.left < b.left)
  for done, at in order {
    invariant every place, row in open {
      0 <= row.number < row_count and every before in 0..place { open[before].number < row.number }
    }

    invariant every step in 0..done {
      0 <= row_of[order[step]] < row_count and every row in open {
        if row.number == row_of[order[step]] { row.holds(sets[order[step]]) }
      }
    }

    invariant every row in 0..row_count {
      any step in 0..done { row_of[order[step]] == row }
    }

    invariant every a in 0..done {
      every b in 0..a {
        if row_of[order[a]] == row_of[order[b]] { can_share(sets[order[a]], sets[order[b]]) }
      }
    }

    set = sets[at]
    found = open.find_where(each => each.has_room_for(set)) else open.size
    if found == open.size {
      open.push(Row { number: row_count, right: set.right, combinations: BitSet.new() })
      row_count += 1
    }

    row_of[at] = open[found].number
    if set.right > last_start { _ = open.remove(found) } else { open[found].add(set) }
  }

  row_of
}

pub spec fn can_share(a: Footprint, b: Footprint) -> Bool {
  (a.right <= b.left or b.right <= a.left) and are_disjoint(a.combinations, b.combinations)
}

spec fn Row.holds(self, set: Footprint) -> Bool {
  set.right <= @right and every number in set.combinations { @combinations.has(number) }
}
