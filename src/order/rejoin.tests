import random
import ./costs { Costs }
import ./exact
import ./samples { bar_count, slices, starts_with_leaders, subset }

// Sets that are each one stretch of the line. Some are repeated many times, so that it pays to go
// back and forth to keep those whole.
fn stretches(edit rng: random.Rng, length: Size) -> List<List<Int>> {
  var columns = List.filled(length, List<Int>()), set_count = 0
  for _ in 0..1 + rng.below(12) {
    (a, b) = (rng.below(length), rng.below(length))
    sets = List.filled_by(1 + rng.below(8), at => set_count + at)
    for at in min(a, b)..=max(a, b) { columns[at].extend(sets) }
    set_count += sets.size
  }

  columns
}

test "whichever columns lead, they come first, and the exact method finds no fewer bars" {
  var rng = random.new(each(0..40))
  length = each(2, 5, 8, 11)
  columns = stretches(edit rng, length)
  for first in 0..length {
    last = first + rng.below(min(length - first, length - 1))
    leaders = subset(length, at => first <= at <= last)
    order =
      leaders_first(List.filled_by(length, at => at), at => columns[at], at => leaders.has(at))
    best = exact.best_order(Costs.led_by(slices(columns), leaders))
    expect starts_with_leaders(order, leaders)
    expect bar_count(columns, order) == bar_count(columns, best)
  }
}

test "if every column leads or none does, the order is kept" {
  columns: List<List<Int>> = [[0], [1], [0]]
  all_lead = each(true, false)
  expect leaders_first([2, 1, 0], at => columns[at], _ => all_lead) == [2, 1, 0]
}
