// Which combinations are shown when there's only room for some of one size.

import random
import setbars { NamedSet, Options }
import ../test/inputs { named, numbers }
import ./charts { chart_of }

// Ten independent sets of 512 items each. Every combination has one item.
fn bits() -> List<NamedSet<Int>> {
  List.filled_by(
    10,
    bit => named("{bit}", numbers(0, 1_023).filter(item => ((item >> bit) & 1) == 1)),
  )
}

test "ten independent sets each have about half of the items that are shown" {
  chart = setbars.layout(bits(), 798, 5_000, Options { focus: each(none, 9) })
  expect chart.shown_count() == 133 and chart.omitted_count() == 890
  for count in chart.set_counts { expect 45 <= count.shown <= 88 }
}

test "they do with the rest shown too" {
  chart = setbars.layout(bits(), 798, 5_000, Options { show_rest: true })
  expect chart.shown_count() == 71
  for count in chart.set_counts { expect 19 <= count.shown <= 52 }
}

// Each person gives each answer half of the time.
fn survey(edit rng: random.Rng, people: Size, answers: Size) -> List<NamedSet<Int>> {
  List.filled_by(
    answers,
    at => named("answer {at}", numbers(0, people - 1).filter(_ => rng.chance(0.5))),
  )
}

fn shown_items(sets: [NamedSet<Int>], options: Options) -> List<Int> {
  setbars.layout(sets, 800, 5_000, options).columns.flat_map(column => column.items).sorted()
}

test "the same items are shown in whatever order the sets and their items are listed" (
  seed: u16,
  has_focus: Bool,
  show_rest: Bool,
) {
  var rng = random.new(seed)
  sets = survey(edit rng, people: 1 + rng.below(60), answers: 1 + rng.below(7))
  focus: Int? = if has_focus { 0 } else { none }
  options = Options { focus, show_rest, max_columns: 1 + rng.below(10) }

  var order = numbers(0, sets.size - 1)
  rng.shuffle(edit order)
  var shuffled = order.map(at => sets[at])
  for edit set in shuffled { rng.shuffle(edit set.items) }
  moved = Options { ..options, focus: order.find(focus else -1) }
  expect shown_items(shuffled, moved) == shown_items(sets, options)
}

// A fair sample of 133 is outside these bounds for about one set in 200,000.
test "each answer of a survey has about half of the people that are shown, even if names repeat" {
  var rng = random.new(each(0..5))
  var sets = survey(edit rng, people: 1_000, answers: 20)
  name_count = each(1, 3, 20)
  for at, edit set in sets { set.name.text = "answer {at % name_count}" }

  chart = setbars.layout(sets, 800, 5_000, Options { focus: each(none, 0) })
  expect chart.shown_count() >= 133
  for count in chart.set_counts { expect 40 <= count.shown <= 93 }
}

test "a combination's chance doesn't depend on how many sets it has" {
  // Half of the items are in one set, and half are in five.
  sets = List.filled_by(1_200, at => named("{at}", [if at < 200 { at } else { 200 + at % 200 }]))
  chart = setbars.layout(sets, 798, 50_000)
  expect chart.columns.size == 133
  expect 45 <= chart.columns.count(column => column.sets.size == 1) <= 88
}

test "the focus's largest combinations all have a chance to be its only one" {
  firsts = List.filled_by(40, run => {
    sets = [named("focus", [0, 1, 2]), named("large", [3, 4])]
      + List.filled_by(3, at => named("{run} {at}", [at]))
    shown_items(sets, Options { focus: 0, max_columns: 2 })[0]
  })

  expect Set.of(firsts) == Set.of([0, 1, 2])
}

// Six sets with one item each, from 1 to 6, and a letter of `names` each.
fn singles(names: Str) -> List<NamedSet<Int>> {
  List.filled_by(6, at => named(names[at..at + 1], [at + 1]))
}

// The items of the three columns that are shown, and those that are omitted, in the chart's order.
fn sample_of(sets: [NamedSet<Int>]) -> (List<Int>, List<Int>) {
  chart = chart_of(sets, 398, Options { max_columns: 3 })
  (chart.columns.flat_map(each => each.items), chart.omitted.flat_map(each => each.items))
}

test "the lots say which are shown, and the list says in what order" {
  expect sample_of(singles("ABCDEF")) == ([1, 3, 5], [2, 4, 6])
  expect sample_of(singles("ABCDEF").reversed()) == ([5, 3, 1], [6, 4, 2])
}

test "other names give another sample" {
  expect sample_of(singles("abcdef")) == ([1, 2, 3], [4, 5, 6])
  expect sample_of(singles("XXXXXX")) == ([3, 5, 6], [1, 2, 4])
}
