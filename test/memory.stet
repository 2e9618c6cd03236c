// Checks how much memory a caller of the built package needs, for a million items in many sets.

import random
import setbars { NamedSet, Options }
import unix { Process }
import ./inputs { named }

const item_count = 1_000_000

// Each visitor has seen two of the pages, and two crawlers have seen them all.
fn pages(count: Size) -> List<NamedSet<Int>> {
  var sets = List.filled(count, named("page", [item_count, item_count + 1]))
  for item in 0..item_count {
    sets[item % count].items.push(item)
    sets[(item + 1 + item / count) % count].items.push(item)
  }

  sets
}

// The same, but each visitor has seen so many pages at random.
fn random_pages(count: Size, visits: Size, crawlers: Size) -> List<NamedSet<Int>> {
  var rng = random.new(count)
  var sets = List.filled(count, named("page", List.filled_by(crawlers, at => item_count + at)))
  for item in 0..item_count {
    for _ in 0..visits { sets[rng.below(count)].items.push(item) }
  }

  sets
}

// The most that the program has used since it started.
fn peak_megabytes() -> Int {
  :ok(_, _, bytes) = Process.resource_usage() else panic("the memory can't be read")
  bytes / 1_000_000
}

fn least_height(sets: [NamedSet<Int>], options: Options) -> Int {
  chart = setbars.layout(sets, 2_000, 2_000, options) catch :too_short(needed) { return needed }
  chart.height
}

// Lays the sets out, and then again with a set that meets no other. Returns the second height.
fn with_one_more(title: Str, take sets: List<NamedSet<Int>>, options: Options = Options {}) -> Int {
  _ = least_height(sets, options)
  before = peak_megabytes()
  sets.push(named("page", [-1, -2]))
  needed = least_height(sets, options)
  after = peak_megabytes()

  Console.print("{title}: needs {needed}, peak of {before} MB, and {after} MB with one more set")
  if after >= 500 or after > before + before / 4 { panic("that's too much memory") }
  needed
}

// One peak hides any lower one after it, so the smaller inputs come first.
fn main() {
  _ = with_one_more("20,000 pages", pages(20_000))
  if with_one_more("50,000 pages", pages(50_000)) != 999_994 { panic("the height is wrong") }
  for crawlers in [0, 2] {
    for show_rest in [false, true] {
      title = "50,000 pages, 3 visits, {crawlers} crawlers, show_rest {show_rest}"
      _ = with_one_more(title, random_pages(50_000, visits: 3, crawlers), Options { show_rest })
    }
  }
}
