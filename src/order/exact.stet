// Finds a best order for a few columns, by the method of Held and Karp.

import ./costs { Costs }

// Enough for every combination of four sets. Each further column would double the time and memory.
pub const max_columns = 15

pub fn best_order(costs: Costs) -> List<Int> {
  require costs.column_count <= max_columns

  count = costs.column_count
  var steps = List.filled_by(count, from => List.filled_by(count, to => costs.step(from, to)))
  steps.push(List.filled_by(count, to => costs.first_step(to)))

  // For each subset of the columns that's left to place, and each column that was placed just
  // before them, this holds the least that the rest of the trip can cost.
  var rest = List.filled_by(count, column => costs.step(column, costs.margin()))
  rest.grow_to(count << count, 0)
  for left in 1..1 << count {
    for placed in 0..count {
      if has(left, placed) { continue }
      rest[left * count + placed] = best_next(left, steps[placed], rest).cost
    }
  }

  var order = List<Int>(), left = (1 << count) - 1
  for _ in 0..count {
    next = best_next(left, steps[order.last() else costs.margin()], rest).column
    order.push(next)
    left -= 1 << next
  }

  order
}

fn has(subset: Int, column: Int) -> Bool { ((subset >> column) & 1) == 1 }

type Choice { column: Int, cost: Int }

// Chooses among the columns that are left, given the cost of the step to each. A tie goes to the
// earliest, which puts large columns on the left.
fn best_next(left: Int, steps: [Int], rest: [Int]) -> Choice {
  var best = Choice { column: 0, cost: Int.max_value() }
  for column, step in steps {
    if not has(left, column) { continue }
    cost = step + rest[(left - (1 << column)) * steps.size + column]
    if cost < best.cost { best = Choice { column, cost } }
  }

  best
}
