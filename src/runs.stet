// Finds the stretches of neighboring columns that a set is in. Each becomes a bar.

pub data Run { first: Int, last: Int }

// Each column is given as the list of its sets. Returns each set's runs, from left to right.
pub fn runs_by_set(columns: [[Int]], set_count: Size) -> List<List<Run>> {
  claim result.size == set_count and every sets in columns {
    every set in sets { 0 <= set < set_count }
  }

  claim every set, runs in result { are_runs_of(set, runs, columns, columns.size) }

  var by_set = List.filled(set_count, List<Run>())
  for at, sets in columns {
    invariant by_set.size == set_count
      and every set, runs in by_set { are_runs_of(set, runs, columns, at) }

    for done, set in sets {
      invariant by_set.size == set_count and every other, runs in by_set {
        are_runs_of(other, runs, columns, at + Int(sets[..done].has(other)))
      }

      cover(edit by_set[set], at)
    }
  }

  by_set
}

// The same, for the sets up to the last that the columns name.
pub fn runs_of_each(columns: [[Int]]) -> List<List<Run>> {
  last_set = columns.filter_map(sets => sets.max()).max() else 0
  runs_by_set(columns, last_set + 1)
}

// Returns how many more bars there are than sets, with the columns in the order given.
pub fn breaks(columns: [[Int]]) -> Int { runs_of_each(columns).sum(runs => max(runs.size - 1, 0)) }

// Adds a column at the right, to the last run if it's next to that.
pub fn cover(edit runs: List<Run>, at: Int) {
  if edit runs.last() is some(run) and run.last >= at - 1 {
    run.last = at
  } else {
    runs.push(Run { first: at, last: at })
  }
}

// These are the set's runs in the columns before `end`.
spec fn are_runs_of(set: Int, runs: [Run], columns: [[Int]], end: Int) -> Bool {
  0 <= end <= columns.size
    and (every run in runs { 0 <= run.first <= run.last < end })
    and (every at in 0..end {
      columns[at].has(set) == any run in runs { run.first <= at <= run.last }
    })
    and every at, run in runs {
      every before in 0..at { runs[before].last + 1 < run.first }
    }
}
