// Packs sets into shared rows.

import bitset { BitSet }
import ./rules { are_disjoint }

// What a set needs of a row: the stretch from its left up to its right. The combinations are all
// those that it's in, by number, including the omitted ones. A set that's drawn is in at least one.
pub data Footprint { left: Int, right: Int, combinations: [Size] }

type Row { right: Int, combinations: BitSet }

// Returns a combination that keeps the set out of this row, if there is one.
fn Row.find_blocker(self, set: Footprint) -> Size? {
  claim (result is none) == @has_none_of(set.combinations)

  set.combinations.first_where(number => @combinations.has(number))
}

fn Row.add(edit self, set: Footprint) {
  claim @holds(set) and @right >= old @right
  claim every number: Size {
    if (old self).combinations.has(number) { @combinations.has(number) }
  }

  @right = max(@right, set.right)
  for number in set.combinations { @combinations.add(number) }
}

// Returns a row for each set. Going from left to right, each takes the first row that has room.
// That uses the fewest rows, unless sets that are apart on the chart meet in an omitted
// combination.
pub fn pack(sets: [Footprint]) -> List<Int> {
  claim is_packing(result, sets)

  order = sets.sorted_indexes((a, b) => a.left < b.left)
  var row_of = List.filled(sets.size, 0)
  rows = pack_sorted(order.map(set => sets[set]))
  for at, set in order {
    invariant row_of.size == sets.size and every done in 0..at { row_of[order[done]] == rows[done] }

    row_of[set] = rows[at]
  }

  row_of
}

// The same, for sets that are listed from left to right.
//
// Each row is finished before the next is begun. That gives every set the same row, and a bit for
// each combination is only needed for one row, and not for thousands.
fn pack_sorted(sets: [Footprint]) -> List<Int> {
  claim is_packing(result, sets)

  var waiting = BitSet.new().complement(below: sets.size)
  var row_count = 0, row_of = List.filled(sets.size, 0)
  var suspects = sets.map(set => set.combinations[0])
  for first in 0..sets.size {
    invariant row_of.size == sets.size and 0 <= row_count <= first
    invariant every set: Int {
      if waiting.has(set) { first <= set < sets.size }
    }

    invariant every set, row in row_of { waiting.has(set) or 0 <= row < row_count }
    invariant every row in 0..row_count {
      any set in 0..sets.size { not waiting.has(set) and row_of[set] == row }
    }

    invariant every a in 0..sets.size {
      every b in 0..sets.size {
        if a != b and not waiting.has(a) and not waiting.has(b) and row_of[a] == row_of[b] {
          can_share(sets[a], sets[b])
        }
      }
    }

    if not waiting.has(first) { continue }
    members = fill_row(sets, first, waiting, edit suspects)
    spec were_waiting = waiting
    spec earlier_rows = row_of
    for done, set in members {
      invariant every other: Int {
        waiting.has(other) == (were_waiting.has(other) and not members[..done].has(other))
      }

      invariant row_of.size == sets.size and every other, row in row_of {
        row == if members[..done].has(other) { row_count } else { earlier_rows[other] }
      }

      row_of[set] = row_count
      waiting.remove(set)
    }

    row_count += 1
  }

  row_of
}

// Returns the waiting sets that go in a row which starts with `first`.
fn fill_row(sets: [Footprint], first: Size, waiting: BitSet, edit suspects: [Size]) -> List<Size> {
  proved require waiting.has(first)
  claim result.has(first) and every set in result { waiting.has(set) }
  claim every a in result {
    every b in result {
      if a != b { can_share(sets[a], sets[b]) }
    }
  }

  var row = Row { right: sets[first].left, combinations: BitSet.new() }
  var members = List<Size>(), set = first
  loop {
    invariant waiting.has(set) and row.admits(sets[set])
    invariant every member in members { waiting.has(member) and row.holds(sets[member]) }

    row.add(sets[set])
    members.push(set)
    set = find_next(row, sets, after: set, waiting, edit suspects) else return members
  }
}

// Returns the first of the later waiting sets that the row has room for.
//
// `suspects` is a cache. For each set it has the combination that last kept it out of a row, or to
// begin with its first. The same one often blocks a set from thousands of rows, so it's tried
// before the set's others are read.
fn find_next(
  row: Row,
  sets: [Footprint],
  after: Size,
  waiting: BitSet,
  edit suspects: [Size],
) -> Size? {
  claim if result is some(set) { waiting.has(set) and row.admits(sets[set]) }

  // Skip the sets that start before the row ends, which may be nearly all of them.
  from = after + 1 + sets[after + 1..].partition_point(set => set.left < row.right)
  for set in waiting.iter_from(from) {
    if row.combinations.has(suspects[set]) { continue }
    if row.find_blocker(sets[set]) is some(blocker) {
      suspects[set] = blocker
    } else if row.right <= sets[set].left {
      return set
    }
  }

  none
}

// Each set has a row, no row is skipped, and the sets of one row can share it.
pub spec fn is_packing(row_of: [Int], sets: [Footprint]) -> Bool {
  row_of.size == sets.size
    and (every row in row_of {
      0 <= row < sets.size and every above in 0..row { row_of.has(above) }
    })
    and every a in 0..sets.size {
      every b in 0..sets.size {
        if a != b and row_of[a] == row_of[b] { can_share(sets[a], sets[b]) }
      }
    }
}

pub spec fn can_share(a: Footprint, b: Footprint) -> Bool {
  (a.right <= b.left or b.right <= a.left) and are_disjoint(a.combinations, b.combinations)
}

spec fn Row.has_none_of(self, combinations: [Size]) -> Bool {
  every number in combinations { not @combinations.has(number) }
}

spec fn Row.admits(self, set: Footprint) -> Bool {
  @right <= set.left and @has_none_of(set.combinations)
}

spec fn Row.holds(self, set: Footprint) -> Bool {
  set.right <= @right and every number in set.combinations { @combinations.has(number) }
}
