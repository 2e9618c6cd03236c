// Decides what order the columns are drawn in, so that the sets form few bars.
//
// The columns are sorted by size, proposal.stet finds a good order from there, and `arrange` has
// the last word. Only this file is proved.

import ../../setbars { Combination }
import ../rules { breaks_no_set, comes_first, is_largest_first, is_unbroken }
import ../runs { runs_of_each }
import ./proposal { propose }
import ./puzzle { Puzzle }

// The order in which omitted combinations are listed, and from which that of the columns is found.
// It doesn't depend on the order that's given, so the lots have no say in either.
pub fn by_size_and_sets<Item: Owned>(take all: List<Combination<Item>>) -> List<Combination<Item>> {
  claim is_permutation(result, old all) and is_largest_first(result)
  claim if is_largest_first(old all) { result.first()?.items.size == (old all).first()?.items.size }

  all.sort_by(each => (-each.items.size, each.sets[..]))
  all
}

// Returns the columns from left to right.
//
// The searches only propose a rank for each column. The rules that users rely on are kept here, so
// no change to a search can lose a column, break the focus, or leave it off the edge of a chart
// that has a broken set.
pub fn arrange<Item: Owned>(
  take shown: List<Combination<Item>>,
  focus: Int?,
  focus_first: Bool,
) -> List<Combination<Item>> {
  claim is_permutation(result, old shown)
  claim if focus is some(set) { is_unbroken(set, result) }
  claim if focus_first and focus is some(set) { comes_first(set, result) or breaks_no_set(result) }

  var columns = by_size_and_sets(shown)
  memberships = columns.map(column => column.sets[..])
  order = propose(Puzzle.new(memberships, focus, focus_first))
  var ranks = Map<List<Int>, Int>()
  for rank, at in order { ranks[columns[at].sets] = rank }
  columns.sort_by(column => ranks[column.sets])
  if focus is some(set) and has_broken_set(columns) {
    gather(edit columns, set, to_start: focus_first)
  }

  columns
}

fn has_broken_set<Item: Owned>(columns: [Combination<Item>]) -> Bool {
  claim result or breaks_no_set(columns)

  runs_of_each(columns.map(column => column.sets[..])).any(runs => runs.size > 1)
}

// Moves all of a set's columns up to its first one, or to the start. If they're already there, this
// changes nothing.
fn gather<Item: Owned>(edit columns: [Combination<Item>], set: Int, to_start: Bool) {
  claim is_permutation(columns, old columns) and is_unbroken(set, columns)
  claim if to_start { comes_first(set, columns) }

  first = columns.find_where(column => to_start or column.sets.has(set)) else return
  columns[first..].sort_by(column => not column.sets.has(set))
}
