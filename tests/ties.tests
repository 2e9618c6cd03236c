// Which combinations are shown when there's only room for some of one size.

import setbars { Chart, Name, NamedSet, Options }

fn named(text: Str, items: [Int]) -> NamedSet<Int> {
  NamedSet { name: Name { text, width: 10, height: 10 }, items: copy items }
}

fn numbers(count: Size) -> List<Int> { List.filled_by(count, at => at) }

// Ten independent sets of 512 items each. Every combination has one item.
fn bits() -> List<NamedSet<Int>> {
  List.filled_by(10, bit => named("{bit}", numbers(1_024).filter(item => ((item >> bit) & 1) == 1)))
}

test "ten independent sets each have about half of the items that are shown" {
  chart = setbars.layout(bits(), 798, 5_000, Options { focus: each(none, 9) })
  expect chart.shown_count() == 133 and chart.omitted_count() == 890
  for count in chart.set_counts { expect 45 <= count.shown <= 88 }
}

test "they do with the rest shown too" {
  chart = setbars.layout(bits(), 798, 5_000, Options { show_rest: true })
  expect chart.shown_count() == 71
  for count in chart.set_counts { expect 19 <= count.shown <= 52 }
}
