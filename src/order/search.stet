// Finds a good order for many columns. It improves a greedy trip by chains of reversals, as Lin and
// Kernighan do, and then shakes it again and again, keeping each result that's no worse.

import bitset { BitSet }
import random
import ./costs { Costs }
import ./neighbors
import ./rejoin
import ./tour { Tour }

const max_chain = 6
const max_shaken = 30  // The longest stretch that a shake moves.

// The work depends only on the input and not on a clock, so the same sets give the same chart.
const shakes_per_column = 15
const max_shakes = 10_000

// The greedy trip leaves the focus unbroken, and its toll rules out every change that would break
// it.
pub fn good_order(costs: Costs) -> List<Int> {
  require costs.column_count >= 4

  var search = Search.new(costs)
  search.run(costs, shake_count(costs))
}

// The same, for an order that starts with the columns that lead. Searching just among those orders
// misses the best more than twice as often, so this finds a good order as usual, moves the leaders
// to its start and then searches a little more.
pub fn good_order_led_by(columns: [[Int]], focus: Int?, leaders: BitSet) -> List<Int> {
  require columns.size >= 4

  costs = Costs.new(columns, focus)
  var search = Search.new(costs)
  usual = search.run(costs, shake_count(costs))
  moved = rejoin.leaders_first(usual, at => columns[at], at => leaders.has(at))
  search.tour = Tour.new(moved + [costs.margin()])

  var order = search.run(Costs.led_by(columns, leaders), shake_count(costs) / 4)
  if not leaders.has(order[0]) { order.reverse() }
  order
}

fn shake_count(costs: Costs) -> Int { min(shakes_per_column * costs.column_count, max_shakes) }

fn greedy_trip(costs: Costs) -> List<Int> {
  var trip: List<Int> = [costs.margin()]
  var left = List.filled_by(costs.column_count, column => column)
  while left.find_min_by(column => costs.step(trip[trip.size - 1], column)) is some(at) {
    trip.push(left.swap_remove(at))
  }

  trip
}

// The unsettled columns have had a neighbor changed since we last tried to improve on them.
type Search { tour: Tour, neighbors: List<List<Int>>, unsettled: List<Int> }

fn Search.new(costs: Costs) -> Search {
  Search { tour: Tour.new(greedy_trip(costs)), neighbors: neighbors.of_each(costs), unsettled: [] }
}

// Improves the trip, and returns its columns in order from the margin.
fn Search.run(edit self, costs: Costs, shakes: Int) -> List<Int> {
  @unsettled = List.filled_by(costs.column_count + 1, column => column)
  _ = @settle(costs)
  var rng = random.new(0)
  for _ in 0..shakes {
    @tour.keep()
    loss = @shake(costs, edit rng)
    if @settle(costs) < loss { @tour.undo_to(0) }
  }

  @tour.opened_at(costs.margin())
}

// Swaps two stretches that are next to each other, and returns how much that added to the cost.
fn Search.shake(edit self, costs: Costs, edit rng: random.Rng) -> Int {
  longest = min(max_shaken, (costs.column_count - 1) / 2)
  before = rng.below(costs.column_count + 1)
  a_first = @tour.after(before, 1)
  a_last = @tour.after(a_first, rng.below(longest))
  b_first = @tour.after(a_last, 1)
  b_last = @tour.after(b_first, rng.below(longest))
  beyond = @tour.after(b_last, 1)

  @tour.reverse(before, a_first, b_last)
  @tour.reverse(before, b_last, b_first)
  @tour.reverse(b_last, a_last, a_first)
  @unsettled.extend([before, a_first, a_last, b_first, b_last, beyond])

  added = costs.step(before, b_first) + costs.step(b_last, a_first) + costs.step(a_last, beyond)
  added - costs.step(before, a_first) - costs.step(a_last, b_first) - costs.step(b_last, beyond)
}

// Improves the trip until no column is unsettled, and returns the saving.
fn Search.settle(edit self, costs: Costs) -> Int {
  var saved = 0
  while @unsettled.pop() is some(column) {
    for side in [1, -1] { saved += @improve(costs, column, @tour.after(column, side)) }
  }

  saved
}

// One link of a chain: the loose end is joined to `joined`, which lets go of `freed`.
type Link { joined: Int, freed: Int, saving: Int }

// Cuts the trip between `anchor` and its neighbor, and keeps joining the loose end to another
// column, which frees a new end. Keeps as much of that chain as saves most, and returns the saving.
fn Search.improve(edit self, costs: Costs, anchor: Int, neighbor: Int) -> Int {
  var loose = neighbor
  var credit = costs.step(anchor, neighbor)
  var touched: List<Int> = [anchor, neighbor]
  var best = 0, best_mark = @tour.mark(), best_touched = 0
  for _ in 0..max_chain {
    link = @best_link(costs, anchor, loose, credit, touched) else break
    @tour.reverse(anchor, loose, link.freed)
    touched.extend([link.joined, link.freed])
    loose = link.freed
    credit += link.saving
    saving = credit - costs.step(anchor, loose)
    if saving > best {
      (best, best_mark, best_touched) = (saving, @tour.mark(), touched.size)
    }
  }

  @tour.undo_to(best_mark)
  @unsettled.extend(touched[..best_touched])
  best
}

// A link is only worth making if its new step costs less than the chain has saved so far.
fn Search.best_link(
  self,
  costs: Costs,
  anchor: Int,
  loose: Int,
  credit: Int,
  touched: [Int],
) -> Link? {
  toward_anchor = if @tour.after(loose, 1) == anchor { 1 } else { -1 }
  var best: Link? = none
  for joined in @neighbors[loose] {
    price = costs.step(loose, joined)
    if price >= credit { continue }
    freed = @tour.after(joined, toward_anchor)
    if joined == anchor or freed == loose { continue }

    // Without this, a chain would undo its own links.
    if touched.has(joined) and touched.has(freed) { continue }
    saving = costs.step(joined, freed) - price
    if best is not some(other) or saving > other.saving { best = Link { joined, freed, saving } }
  }

  best
}
