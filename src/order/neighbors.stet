// Chooses the few columns that the search tries next to each column.
//
// Its nearest columns aren't enough. One that's far from nearly all the others would be on no list,
// and a clump of similar columns would list only each other, though both have to go somewhere.

import ./costs { Costs }

const nearest_count = 8

// Returns a list for each column, and a last one for the margin.
pub fn of_each(costs: Costs) -> List<List<Int>> {
  // A column's distances are discounted by how far it is from the last of its own nearest.
  remoteness = List.filled_by(costs.column_count + 1, column => {
    near = nearest(costs, column, other => costs.bar_ends(column, other))
    costs.bar_ends(column, near[near.size - 1])
  })

  var lists = List.filled_by(costs.column_count + 1, column => {
    nearest(costs, column, other => costs.bar_ends(column, other) - remoteness[other])
  })

  for branch in spanning_tree(costs) {
    lists[branch.column].push_unique(branch.parent)
    lists[branch.parent].push_unique(branch.column)
  }

  lists
}

// Returns the few other columns that are at the least distance, nearest first.
fn nearest(costs: Costs, column: Int, distance_to: fn(Int) -> Int) -> List<Int> {
  var found = List<(Int, Int)>()
  for other in 0..=costs.column_count {
    distance = distance_to(other)
    if other == column or (found.size == nearest_count and distance >= found[found.size - 1].0) {
      continue
    }

    found.insert(found.partition_point(each => each.0 <= distance), (distance, other))
    found.truncate(nearest_count)
  }

  found.map(each => each.1)
}

// A lower rank is better: the more sets in common, and then the fewer bar ends.
type Branch { column: Int, parent: Int, rank: (Int, Int) }

// Links all the columns so that linked ones have the most sets in common, by Prim's method. That
// leads out of every clump, and an order that breaks no set would be such a tree.
fn spanning_tree(costs: Costs) -> List<Branch> {
  set_counts = List.filled_by(costs.column_count, column => costs.bar_ends(column, costs.margin()))
  var tree = List<Branch>()
  var left = List.filled_by(costs.column_count, column => {
    Branch { column, parent: costs.margin(), rank: (0, set_counts[column]) }
  })

  while left.find_min_by(branch => branch.rank) is some(at) {
    added = left.swap_remove(at)
    tree.push(added)
    for edit branch in left {
      ends = costs.bar_ends(added.column, branch.column)
      in_common = (set_counts[added.column] + set_counts[branch.column] - ends) / 2
      rank = (-in_common, ends)
      if rank < branch.rank { branch = Branch { ..branch, parent: added.column, rank } }
    }
  }

  tree
}
