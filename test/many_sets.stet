// Checks that the built package is quick for charts of very many sets.

import random
import setbars { NamedSet }
import unix { Process }
import ./inputs { named, numbers }

fn sets_by(count: Size, items_of: fn(Int) -> List<Int>) -> List<NamedSet<Int>> {
  List.filled_by(count, at => named("{at}", items_of(at)))
}

// Each set has so many of the items, at random.
fn picks(set_count: Size, each_has: Size, item_count: Size) -> List<NamedSet<Int>> {
  var rng = random.new(1)
  all = numbers(0, item_count - 1)
  sets_by(set_count, _ => rng.sample(all, each_has))
}

// Unlike the clock, this doesn't count the time that other programs take.
fn processor_time() -> Duration {
  :ok(user, system, _) = Process.resource_usage() else panic("the time can't be read")
  Duration.from_ms((user + system) / 1_000)
}

// Returns the height that the sets need.
fn timed(title: Str, sets: [NamedSet<Int>], width: Size, height: Size = 2_000) -> Int {
  start = processor_time()
  needed = setbars.layout(sets, width, height).height catch :too_short(least) { least }
  took = processor_time() - start
  Console.print("{title}: needs {needed}, {took.ms()} ms")
  if took > 5s { panic("that took over five seconds") }
  needed
}

fn main() {
  // Few or many sets in each column, with few or many columns. All the items get a column.
  for (set_count, item_count) in [(100_000, 30), (100_000, 150), (50_000, 600), (10_000, 1_000)] {
    for each_has in [1, 2, 5, item_count / 10] {
      title = "{set_count} sets, each with {each_has} of {item_count} items"
      _ = timed(title, picks(set_count, each_has, item_count), 6 * item_count)
    }
  }

  // No set has to break in these, so they need no search.
  _ = timed(
    "a chain of 15,000 sets",
    sets_by(15_000, at => [2 * at, 2 * at + 1, 2 * at + 2]),
    400_000,
  )
  _ = timed("3,000 nested sets", sets_by(3_000, at => numbers(0, at)), 60_000)
  _ = timed("100,000 sets, in 20 nested sizes", sets_by(100_000, at => numbers(0, at % 20)), 1_000)

  genes = sets_by(20_000, s => {
    numbers(0, 599).filter(i => (i * s + 7 * i * i + 3 * s * s) % 20_011 % 10 < 3)
  })

  if timed("20,000 genes in 600 samples", genes, 4_000) != 399_994 { panic("the height is wrong") }
  if timed("100,000 sets at width 1,000", picks(100_000, 15, 150), 1_000, 1_000) <= 1_000 {
    panic("the chart isn't too short")
  }
}
