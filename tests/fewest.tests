// Works out the fewest bars from the spec alone, with none of the package's code.

// Each column is given as the list of its sets. Only orders that keep the focus whole count, and
// with `focus_first` only those in which its columns come before the others.
pub fn fewest_bars(columns: [List<Int>], focus: Int?, focus_first: Bool = false) -> Int {
  // A bar starts at each set that a column has and the one before it doesn't.
  starts = columns.map(before => columns.map(next => next.count(set => not before.has(set))))
  is_focus = columns.map(sets => focus is some(set) and sets.has(set))

  // The fewest bars for each subset of the columns, by the column that it ends with.
  var fewest = List.filled(1 << columns.size, List<Int?>.filled(columns.size, none))
  for at, sets in columns { fewest[1 << at][at] = sets.size }
  for placed in 1..fewest.size {
    (done, left) = split(placed, columns.size)
    has_started_focus = done.any(at => is_focus[at])
    for last in done {
      so_far = fewest[placed][last] else continue
      for next in left {
        if is_focus[next] and has_started_focus and not is_focus[last] { continue }
        if focus_first and is_focus[next] and not is_focus[last] { continue }
        bars = so_far + starts[last][next]
        edit best = fewest[placed + (1 << next)][next]
        best = min(bars, best else bars)
      }
    }
  }

  fewest[fewest.size - 1].filter_map(bars => bars).min() else 0
}

fn split(subset: Int, count: Int) -> (List<Int>, List<Int>) {
  all = List.filled_by(count, at => at)
  (all.filter(at => ((subset >> at) & 1) == 1), all.filter(at => ((subset >> at) & 1) == 0))
}

test fewest_bars {
  [], none                                   => 0
  [[0], [1], [0, 1]], none                   => 2
  [[0, 1], [1, 2], [0, 2]], none             => 4
  [[0, 1, 2], [1, 2, 3, 4], [0, 3, 4]], none => 6
  [[0, 1, 2], [1, 2, 3, 4], [0, 3, 4]], 0    => 7
}

test "the middle of a chain can't be first without a break" {
  chain: List<List<Int>> = [[0], [0, 1], [1, 2], [2]]
  expect [0, 1, 2, 3].map(focus => fewest_bars(chain, focus, focus_first: true)) == [3, 4, 3, 3]
}
