import random
import ./costs { Costs }
import ./exact
import ./samples { bar_count, slices, starts_with_leaders }

// Sets that are each one stretch of the line. Some are repeated many times, so that it pays to go
// back and forth to keep those whole.
fn stretches(edit rng: random.Rng, length: Size) -> List<List<Int>> {
  var columns = List.filled(length, List<Int>()), set_count = 0
  for _ in 0..1 + rng.below(12) {
    (a, b) = (rng.below(length), rng.below(length))
    sets = List.filled_by(1 + rng.below(8), at => set_count + at)
    for at in min(a, b)..=max(a, b) { columns[at].extend(sets) }
    set_count += sets.size
  }

  columns
}

test "whichever columns lead, they come first, and the exact method finds no fewer bars" {
  var rng = random.new(each(0..40))
  length = each(2, 5, 8, 11)
  columns = stretches(edit rng, length)
  for first in 0..length {
    last = first + rng.below(min(length - first, length - 1))
    leads = List.filled_by(length, at => first <= at <= last)
    order = best_order(List.filled_by(length, at => at), at => columns[at], at => leads[at])
    best = exact.best_order(Costs.led_by(slices(columns), leads))
    expect starts_with_leaders(order, leads)
    expect bar_count(columns, order) == bar_count(columns, best)
  }
}
