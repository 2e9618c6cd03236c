import random
import ./costs { Costs }
import ./exact
import ./samples { bar_count, slices, starts_with_leaders }
import ./tangles { Member }

// Sets that are each one stretch of the line. Some are repeated many times, so that it pays to go
// back and forth to keep those whole.
fn stretches(edit rng: random.Rng, length: Size) -> List<Member> {
  var members = List<Member>()
  for _ in 0..1 + rng.below(12) {
    (a, b) = (rng.below(length), rng.below(length))
    var columns = BitSet.new()
    _ = columns.add_range(min(a, b), max(a, b) + 1)
    for _ in 0..1 + rng.below(8) { members.push(Member { set: members.size, columns }) }
  }

  members
}

test "whichever blocks lead, they come first, and the exact method finds no fewer bars" {
  var rng = random.new(each(0..40))
  length = each(2, 5, 8, 11)
  members = stretches(edit rng, length)
  lineup = List.filled_by(length, at => BitSet.of([at]))
  tangle = Tangle { members, columns: BitSet.new().complement(length) }
  columns = List.filled_by(length, at => {
    members.filter(member => member.columns.has(at)).map(member => member.set)
  })

  for first in 0..length {
    last = first + rng.below(min(length - first, length - 1))
    leads = List.filled_by(length, at => first <= at <= last)
    order = best_order(tangle, lineup, leads)
    best = exact.best_order(Costs.led_by(slices(columns), leads))
    expect starts_with_leaders(order, leads)
    expect bar_count(columns, order) == bar_count(columns, best)
  }
}
