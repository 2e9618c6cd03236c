// Finds the stretches of neighboring columns that a set is in. Each becomes a bar.

pub data Run { first: Int, last: Int }

// Each column is given as the list of its sets. The runs go from left to right.
pub fn runs_of(set: Int, columns: [[Int]]) -> List<Run> {
  var runs = List<Run>()
  for at, sets in columns {
    if not sets.has(set) { continue }
    if edit runs.last() is some(run) and run.last == at - 1 {
      run.last = at
    } else {
      runs.push(Run { first: at, last: at })
    }
  }

  runs
}
