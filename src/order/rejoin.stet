// Takes columns that are in a good order, and finds one that starts with those that lead. If the
// given order breaks no set, no other that starts that way has fewer bars.
//
// Two neighbors make a join for each set that they share, and each join saves a bar. Bend the
// given order into a circle through the margin. Every set is then an arc, so two steps that
// cross can be uncrossed with no loss of joins, as Kalmanson showed. And a path from the margin
// that never crosses itself always takes the leftmost or the rightmost of the columns that remain.
// The order is two such paths that meet: one through the leaders, and one through the others.

import bitset { BitSet }

// Each column is given as the list of its sets. Some of them lead, and some don't. Returns their
// positions, from left to right.
pub fn best_order(columns: [[Int]], leads: [Bool]) -> List<Int> {
  line = Line.new(columns)
  places = List.filled_by(columns.size, at => at + 1)
  front = Paths.new(line, places.filter(place => leads[place - 1]))
  back = Paths.new(line, places.filter(place => not leads[place - 1]))

  var most = -1, ends = (0, 0)
  for a in 1..front.last() {
    shared = line.shared_with(front.stops[a])
    for b in 1..back.last() {
      joins = front.joins[a] + shared[back.stops[b]] + back.joins[b]
      if joins > most { (most, ends) = (joins, (a, b)) }
    }
  }

  (front.back_from(ends.0).reversed() + back.back_from(ends.1)).map(place => place - 1)
}

// The places that a bar runs over, the first and the last included. A broken set's bars are treated
// as different sets, so any joins between them come as a bonus.
type Span { first: Int, last: Int }

// The bars over each place. The columns' places start at 1, and the margin has one at each end.
type Line { spans_over: List<List<Span>> }

fn Line.new(columns: [[Int]]) -> Line {
  var by_set = Map<Int, List<Span>>()
  for at, sets in columns {
    place = at + 1
    for set in sets {
      edit spans = by_set.get_or_insert(set, [])
      if edit spans.last() is some(span) and span.last == place - 1 {
        span.last = place
      } else {
        spans.push(Span { first: place, last: place })
      }
    }
  }

  var spans_over = List.filled(columns.size + 2, List<Span>())
  for _, spans in by_set {
    for span in spans {
      for place in span.first..=span.last { spans_over[place].push(span) }
    }
  }

  Line { spans_over }
}

fn Line.shared(self, place: Int, other: Int) -> Int {
  @spans_over[place].count(span => span.first <= other <= span.last)
}

// The same for every other place at once, which is faster than asking for each.
fn Line.shared_with(self, place: Int) -> List<Int> {
  var counts = List.filled(@spans_over.size, 0)
  for span in @spans_over[place] {
    counts[span.first] += 1
    counts[span.last + 1] -= 1
  }

  for other in 1..counts.size { counts[other] += counts[other - 1] }
  counts
}

// The best paths from the margin through some places, one for each place that it could end at.
type Paths {
  stops: List<Int>,  // The places from left to right, with the margin at each end.
  joins: List<Int>,  // For each stop, the joins of the path that ends there.
  // Say that a path has taken the stops up to `left`, and those from `right` on. If it's at `left`,
  // and did best to come from `right`, then `crossed_to_left[left]` has `right - left`.
  crossed_to_left: List<BitSet>,
  crossed_to_right: List<BitSet>,
}

fn Paths.new(line: Line, places: [Int]) -> Paths {
  stops = List.filled(1, 0) + places + [line.spans_over.size - 1]
  last = stops.size - 1
  onward = List.filled_by(last, at => line.shared(stops[at], stops[at + 1]))
  var joins = List.filled(last, 0)
  var crossed_to_left = List.filled(last, BitSet.new())
  var crossed_to_right = List.filled(last, BitSet.new())

  // For the current `left` and each `right`, the most joins of a path that's now at that side.
  var at_left = List.filled(stops.size, 0), at_right = List.filled(stops.size, 0)
  for right in reverse 1..last { at_right[right] = at_right[right + 1] + onward[right] }
  for left in 1..last {
    shared = line.shared_with(stops[left])
    at_left[last] += onward[left - 1]
    for right in reverse left + 1..last {
      across = shared[stops[right]]
      at_left[right] += onward[left - 1]
      if at_right[right] + across > at_left[right] {
        at_left[right] = at_right[right] + across
        crossed_to_left[left].add(right - left)
      }

      at_right[right] = at_right[right + 1] + onward[right]
      if at_left[right + 1] + across > at_right[right] {
        at_right[right] = at_left[right + 1] + across
        crossed_to_right[left].add(right - left)
      }
    }

    joins[left] = at_left[left + 1]
  }

  Paths { stops, joins, crossed_to_left, crossed_to_right }
}

fn Paths.last(self) -> Int { @stops.size - 1 }

// Returns the places of the path that ends at this stop, from there back to the margin.
fn Paths.back_from(self, end: Int) -> List<Int> {
  var path = List<Int>(), left = end, right = end + 1, is_at_left = true
  while left > 0 and right < @last() {
    if is_at_left {
      path.push(@stops[left])
      is_at_left = not @crossed_to_left[left].has(right - left)
      left -= 1
    } else {
      path.push(@stops[right])
      is_at_left = @crossed_to_right[left].has(right - left)
      right += 1
    }
  }

  // Stops remain on one side at most.
  path + @stops[1..left + 1].reversed() + @stops[right..@last()]
}
