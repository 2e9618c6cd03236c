// Checks how much memory a caller of the built package needs, for a million items in many sets.

import setbars { Name, NamedSet }
import unix { Process }

const item_count = 1_000_000

fn set_of(take items: List<Int>) -> NamedSet<Int> {
  NamedSet { name: Name { text: "page", width: 10, height: 10 }, items }
}

// Each visitor has seen two of the pages, and two crawlers have seen them all.
fn pages(count: Size) -> List<NamedSet<Int>> {
  var sets = List.filled(count, set_of([item_count, item_count + 1]))
  for item in 0..item_count {
    sets[item % count].items.push(item)
    sets[(item + 1 + item / count) % count].items.push(item)
  }

  sets
}

// Returns the height that the sets need. The peak is the highest since the program started.
fn least_height(title: Str, sets: [NamedSet<Int>]) -> Int {
  _ = setbars.layout(sets, 2_000, 2_000) catch :too_short(needed) {
    :ok(_, _, peak) = Process.resource_usage() else panic("the memory can't be read")
    Console.print("{title}: needs {needed}, peak of {peak / 1_000_000} MB")
    if peak >= 500_000_000 { panic("that's too much memory") }
    return needed
  }

  panic("the chart isn't too short")
}

fn main() {
  var sets = pages(50_000)
  sets.push(set_of([item_count + 2, item_count + 3]))
  if least_height("50,000 pages and one more", sets) != 999_994 { panic("the height is wrong") }
}
