// Takes columns that are in a good order, and finds one that starts with those that lead. If the
// given order breaks no set, no other that starts that way has fewer bars.
//
// Two neighbors make a join for each set that they share, and each join saves a bar. Bend the
// given order into a circle through the margin. Every set is then an arc, so two steps that
// cross can be uncrossed with no loss of joins, as Kalmanson showed. And a path from the margin
// that never crosses itself always takes the leftmost or the rightmost of the columns that remain.
// The order is two such paths that meet: one through the leaders, and one through the others.

import bitset { BitSet }
import ../runs { Run, cover }

// Returns the same columns in the new order. A column can be whatever the caller knows it by, such
// as its position.
pub fn leaders_first<Column: Copy>(
  given: [Column],
  sets_of: fn(Column) -> [Int],
  is_leader: fn(Column) -> Bool,
) -> List<Column> {
  places = List.filled_by(given.size, at => at + 1)
  leaders = places.filter(place => is_leader(given[place - 1]))
  others = places.filter(place => not is_leader(given[place - 1]))
  if leaders.is_empty() or others.is_empty() { return copy given }

  line = Line.new(given.map(column => sets_of(column)))
  (front, back) = (Paths.new(line, leaders), Paths.new(line, others))
  var most = -1, ends = (0, 0)
  for a in 1..front.last() {
    shared = line.shared_with(front.stops[a])
    for b in 1..back.last() {
      joins = front.joins[a] + shared[back.stops[b]] + back.joins[b]
      if joins > most { (most, ends) = (joins, (a, b)) }
    }
  }

  (front.back_from(ends.0).reversed() + back.back_from(ends.1)).map(place => given[place - 1])
}

// The runs over each place. The columns' places start at 1, and the margin has one at each end. A
// broken set's runs are treated as different sets, so any joins between them come as a bonus.
type Line { runs_over: List<List<Run>> }

fn Line.new(columns: [[Int]]) -> Line {
  // `runs_by_set` would make a list for every set of the chart, and this is called for each of what
  // may be hundreds of nested tangles.
  var by_set = Map<Int, List<Run>>()
  for at, sets in columns {
    for set in sets { cover(edit by_set.get_or_insert(set, []), at + 1) }
  }

  var runs_over = List.filled(columns.size + 2, List<Run>())
  for _, runs in by_set {
    for run in runs {
      for place in run.first..=run.last { runs_over[place].push(run) }
    }
  }

  Line { runs_over }
}

fn Line.shared(self, place: Int, other: Int) -> Int {
  @runs_over[place].count(run => run.first <= other <= run.last)
}

// The same for every other place at once, which is faster than asking for each.
fn Line.shared_with(self, place: Int) -> List<Int> {
  var counts = List.filled(@runs_over.size, 0)
  for run in @runs_over[place] {
    counts[run.first] += 1
    counts[run.last + 1] -= 1
  }

  for other in 1..counts.size { counts[other] += counts[other - 1] }
  counts
}

// The best paths from the margin through some places, one for each place that it could end at.
type Paths {
  stops: List<Int>,  // The places from left to right, with the margin at each end.
  joins: List<Int>,  // For each stop, the joins of the path that ends there.
  // Say that a path has taken the stops up to `left`, and those from `right` on. If it's at `left`,
  // and did best to come from `right`, then `crossed_to_left[left]` has `right - left`.
  crossed_to_left: List<BitSet>,
  crossed_to_right: List<BitSet>,
}

fn Paths.new(line: Line, places: [Int]) -> Paths {
  stops = List.filled(1, 0) + places + [line.runs_over.size - 1]
  last = stops.size - 1
  onward = List.filled_by(last, at => line.shared(stops[at], stops[at + 1]))
  var joins = List.filled(last, 0)
  var crossed_to_left = List.filled(last, BitSet.new())
  var crossed_to_right = List.filled(last, BitSet.new())

  // For the current `left` and each `right`, the most joins of a path that's now at that side.
  var at_left = List.filled(stops.size, 0), at_right = List.filled(stops.size, 0)
  for right in reverse 1..last { at_right[right] = at_right[right + 1] + onward[right] }
  for left in 1..last {
    shared = line.shared_with(stops[left])
    at_left[last] += onward[left - 1]
    for right in reverse left + 1..last {
      across = shared[stops[right]]
      at_left[right] += onward[left - 1]
      if at_right[right] + across > at_left[right] {
        at_left[right] = at_right[right] + across
        crossed_to_left[left].add(right - left)
      }

      at_right[right] = at_right[right + 1] + onward[right]
      if at_left[right + 1] + across > at_right[right] {
        at_right[right] = at_left[right + 1] + across
        crossed_to_right[left].add(right - left)
      }
    }

    joins[left] = at_left[left + 1]
  }

  Paths { stops, joins, crossed_to_left, crossed_to_right }
}

fn Paths.last(self) -> Int { @stops.size - 1 }

// Returns the places of the path that ends at this stop, from there back to the margin.
fn Paths.back_from(self, end: Int) -> List<Int> {
  var path = List<Int>(), left = end, right = end + 1, is_at_left = true
  while left > 0 and right < @last() {
    if is_at_left {
      path.push(@stops[left])
      is_at_left = not @crossed_to_left[left].has(right - left)
      left -= 1
    } else {
      path.push(@stops[right])
      is_at_left = @crossed_to_right[left].has(right - left)
      right += 1
    }
  }

  // Stops remain on one side at most.
  path + @stops[1..left + 1].reversed() + @stops[right..@last()]
}
