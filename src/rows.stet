// Packs sets into shared rows.

import bitset { BitSet }

// What a set needs of a row: the stretch from its left up to its right. The combinations are all
// those that it's in, by number, including the omitted ones.
pub data Footprint { left: Int, right: Int, combinations: List<Size> }

type Row { right: Int, combinations: BitSet }

fn Row.has_room_for(self, set: Footprint) -> Bool {
  @right <= set.left and not set.combinations.any(number => @combinations.has(number))
}

fn Row.add(edit self, set: Footprint) {
  @right = max(@right, set.right)
  for number in set.combinations { @combinations.add(number) }
}

// Returns a row for each set. Going from left to right, each takes the first row that has room.
// That uses the fewest rows, unless sets that are apart on the chart meet in an omitted
// combination.
pub fn pack(sets: [Footprint]) -> List<Int> {
  var rows = List<Row>(), row_of = List.filled(sets.size, 0)
  for at in sets.sorted_indexes((a, b) => a.left < b.left) {
    set = sets[at]
    row = rows.find_where(each => each.has_room_for(set)) else rows.size
    if row == rows.size {
      rows.push(Row { right: set.right, combinations: BitSet.new() })
    }

    rows[row].add(set)
    row_of[at] = row
  }

  row_of
}
