// Checks that the built package is quick for charts of very many sets.

import random
import setbars { Name, NamedSet }
import unix { Process }

fn sets_by(count: Size, items_of: fn(Int) -> List<Int>) -> List<NamedSet<Int>> {
  List.filled_by(count, at => NamedSet {
    name: Name { text: "{at}", width: 10, height: 10 },
    items: items_of(at),
  })
}

fn numbers(count: Size) -> List<Int> { List.filled_by(count, at => at) }

// Each set has so many of the items, at random.
fn picks(set_count: Size, each_has: Size, item_count: Size) -> List<NamedSet<Int>> {
  var rng = random.new(1)
  all = numbers(item_count)
  sets_by(set_count, _ => rng.sample(all, each_has))
}

// Unlike the clock, this doesn't count the time that other programs take.
fn processor_time() -> Duration {
  :ok(user, system, _) = Process.resource_usage() else panic("the time can't be read")
  Duration.from_ms((user + system) / 1_000)
}

// Returns the height that the refusal asks for.
fn refused_in_time(title: Str, sets: [NamedSet<Int>], width: Size, height: Size) -> Int {
  start = processor_time()
  _ = setbars.layout(sets, width, height) catch :too_short(needed) {
    took = processor_time() - start
    Console.print("{title}: needs {needed}, {took.ms()} ms")
    if took > 5s { panic("the refusal took over five seconds") }
    return needed
  }

  panic("the chart isn't too short")
}

fn main() {
  genes = sets_by(20_000, s => {
    numbers(600).filter(i => (i * s + 7 * i * i + 3 * s * s) % 20_011 % 10 < 3)
  })

  if refused_in_time("20,000 sets of 600 items", genes, 4_000, 2_000) != 399_994 {
    panic("the least height is wrong")
  }

  _ = refused_in_time("100,000 sets, each 15 of 150", picks(100_000, 15, 150), 1_000, 1_000)
}
