// The order of the combinations.

part of rules

pub spec fn is_largest_first<Item: Owned>(combinations: [Combination<Item>]) -> Bool {
  every at, each in combinations {
    every before in 0..at { combinations[before].items.size >= each.items.size }
  }
}

// Every column between two of the set's is the set's too.
pub spec fn is_unbroken<Item: Owned>(set: Int, columns: [Combination<Item>]) -> Bool {
  every first in 0..columns.size {
    every last in first..columns.size {
      every at in first..last {
        if columns[first].sets.has(set) and columns[last].sets.has(set) {
          columns[at].sets.has(set)
        }
      }
    }
  }
}

pub spec fn breaks_no_set<Item: Owned>(columns: [Combination<Item>]) -> Bool {
  every set: Int { is_unbroken(set, columns) }
}

// All of the set's columns come before all the others.
pub spec fn comes_first<Item: Owned>(set: Int, columns: [Combination<Item>]) -> Bool {
  every at, column in columns {
    every before in 0..at {
      if column.sets.has(set) { columns[before].sets.has(set) }
    }
  }
}
