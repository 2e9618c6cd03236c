fn label_over(spans: [(Int, Int)], width: Size) -> Int {
  bars = spans.map(((from, to)) => {
    Bar { first_column: 0, last_column: 0, x: from, y: 0, width: to - from, height: 0 }
  })

  label_x(bars, Name { text: "name", width, height: 10 }, 100)
}

test "a label starts at the widest bar, and slides left only as far as it must" {
  expect label_over([(10, 15), (40, 70)], 20) == 40
  expect label_over([(10, 15), (40, 70)], 45) == 25
  expect label_over([(10, 15), (40, 70)], 80) == 10
  expect label_over([(10, 15), (40, 70)], 95) == 5
}
