import ./costs { Costs }
import ./exact
import ./samples { bar_count, random_columns, shuffled_stretches, slices }

fn set_count(columns: [List<Int>]) -> Int { Set.of(columns.flatten()).size }

// Lines up every tangle, and returns the positions of the columns from left to right.
fn order(columns: [[Int]]) -> List<Int>? {
  var lineups = List<List<BitSet>>()
  for tangle in tangles.find(columns) { lineups.push(try line_up(tangle)) }
  tangles.nest(lineups, columns.size, leaders: BitSet.new())
}

test "an order is found exactly when the fewest bars are one for each set" {
  var possible = 0
  for seed in 0..600 {
    columns = random_columns(seed, count: 3 + seed % 6, set_count: 6, chance: 0.3)
    best = bar_count(columns, exact.best_order(Costs.new(slices(columns), none)))
    found = order(slices(columns)).map(each => bar_count(columns, each))
    expect found == if best == set_count(columns) { best } else { none }
    possible += Int(found is not none)
  }

  expect 100 < possible < 500  // Both answers come up often.
}

test "sets that were made unbroken and then shuffled are joined again" {
  columns = shuffled_stretches(seed: each(0..10), length: 120, set_count: each(10, 90))
  expect order(slices(columns)).map(each => bar_count(columns, each)) == set_count(columns)
}
