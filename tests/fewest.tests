// Works out the fewest bars from the spec alone, with none of the package's code.

// Each column is given as the list of its sets. Only orders that keep the focus whole count. With
// `focus_first`, its columns have to come before the others, unless some order breaks no set.
pub fn fewest_bars(columns: [List<Int>], focus: Int?, focus_first: Bool = false) -> Int {
  fewest_among(columns, focus, is_led: focus_first and not can_be_unbroken(columns, none))
}

// True if some order breaks no set, and starts with the leader if there is one.
pub fn can_be_unbroken(columns: [List<Int>], leader: Int?) -> Bool {
  fewest_bars_led_by(columns, leader) == Set.of(columns.flatten()).size
}

// Only orders that start with the leader count, whatever that breaks.
pub fn fewest_bars_led_by(columns: [List<Int>], leader: Int?) -> Int {
  fewest_among(columns, leader, is_led: true)
}

fn fewest_among(columns: [List<Int>], focus: Int?, is_led: Bool) -> Int {
  // A bar starts at each set that a column has and the one before it doesn't.
  starts = columns.map(before => columns.map(next => next.count(set => not before.has(set))))
  is_focus = columns.map(sets => focus is some(set) and sets.has(set))

  // The fewest bars for each subset of the columns, by the column that it ends with.
  var fewest = List.filled(1 << columns.size, List<Int?>.filled(columns.size, none))
  for at, sets in columns { fewest[1 << at][at] = sets.size }
  for placed in 1..fewest.size {
    (done, left) = split(placed, columns.size)
    has_started_focus = done.any(at => is_focus[at])
    for last in done {
      so_far = fewest[placed][last] else continue
      for next in left {
        if is_focus[next] and has_started_focus and not is_focus[last] { continue }
        if is_led and is_focus[next] and not is_focus[last] { continue }
        bars = so_far + starts[last][next]
        edit best = fewest[placed + (1 << next)][next]
        best = min(bars, best else bars)
      }
    }
  }

  fewest[fewest.size - 1].filter_map(bars => bars).min() else 0
}

fn split(subset: Int, count: Int) -> (List<Int>, List<Int>) {
  all = List.filled_by(count, at => at)
  (all.filter(at => ((subset >> at) & 1) == 1), all.filter(at => ((subset >> at) & 1) == 0))
}

test fewest_bars {
  [], none                                   => 0
  [[0], [1], [0, 1]], none                   => 2
  [[0, 1], [1, 2], [0, 2]], none             => 4
  [[0, 1, 2], [1, 2, 3, 4], [0, 3, 4]], none => 6
  [[0, 1, 2], [1, 2, 3, 4], [0, 3, 4]], 0    => 7
}

test "the middle of a chain can't be first without a break" {
  chain: List<List<Int>> = [[0], [0, 1], [1, 2], [2]]
  expect [0, 1, 2, 3].map(focus => can_be_unbroken(chain, focus)) == [true, false, true, true]
  expect [0, 1, 2, 3].map(focus => fewest_bars(chain, focus, focus_first: true)) == [3, 3, 3, 3]

  with_ring = chain + [[4, 5], [5, 6], [4, 6]]
  expect [0, 1, 2, 3].map(focus => fewest_bars(with_ring, focus, focus_first: true)) == [7, 8, 7, 7]
}
