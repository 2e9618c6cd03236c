// Finds the stretches of neighboring columns that a set is in. Each becomes a bar.

pub data Run { first: Int, last: Int }

// Each column is given as the list of its sets. The runs go from left to right.
pub fn runs_of(set: Int, columns: [[Int]]) -> List<Run> {
  claim are_runs_of(set, result, columns, columns.size)

  var runs = List<Run>()
  for at, sets in columns {
    if not sets.has(set) { continue }
    if edit runs.last() is some(run) and run.last == at - 1 {
      run.last = at
    } else {
      runs.push(Run { first: at, last: at })
    }
  }

  runs
}

// These are the set's runs in the columns before `end`.
spec fn are_runs_of(set: Int, runs: [Run], columns: [[Int]], end: Int) -> Bool {
  0 <= end <= columns.size
    and (every run in runs { 0 <= run.first <= run.last < end })
    and (every at in 0..end {
      columns[at].has(set) == any run in runs { run.first <= at <= run.last }
    })
    and every at, run in runs {
      every before in 0..at { runs[before].last + 1 < run.first }
    }
}
