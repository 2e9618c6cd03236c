fn ruler(width: Size, column_gap: Size = 0) -> Ruler {
  Ruler { width, min_column_width: 4, column_gap }
}

fn widths(ruler: Ruler, counts: [Int]) -> List<Int> { ruler.slots(counts).map(slot => slot.width) }

test "widths are in proportion to counts" {
  expect widths(ruler(100), [5, 3, 2]) == [50, 30, 20]
  expect widths(ruler(100), [1, 1, 1]) == [34, 33, 33]
  expect widths(ruler(100), [2, 4, 1]) == [29, 57, 14]
  expect widths(ruler(100), []) == []
}

test "a gap comes out of the column before it" {
  expect ruler(98, column_gap: 2).slots([5, 3, 2]).map(slot => (slot.x, slot.width))
    == [(0, 48), (50, 28), (80, 18)]
}

test "widening one column can make the next one too narrow" {
  slots = ruler(100).slots([959, 1, 40])
  expect slots.map(slot => (slot.width, slot.is_widened)) == [(92, false), (4, true), (4, true)]
}

test "a long tail takes at most half of a large column's room, unless scale doesn't matter" {
  counts = [9_900] + List.filled(100, 1)
  expect ruler(100).fitting(counts, keep_scale: true, show_rest: false) == 13
  expect ruler(100).fitting(counts, keep_scale: false, show_rest: false) == 25
}

test "the largest lengths and counts don't overflow" {
  huge = Ruler { width: 1 << 56, min_column_width: 1, column_gap: 1 << 56 }
  expect huge.fitting([1 << 47, 1 << 47], keep_scale: true, show_rest: false) == 1
  expect widths(ruler(1 << 56), [1 << 47, 1 << 47]) == [1 << 55, 1 << 55]
}

type Count = Int where 1 <= it <= 5_000
type Small = Int where 0 <= it <= 6

test "columns fill the width, and more items never get less of it" (
  drawn: List<Count>,
  spare: u8,
  least: Small,
  column_gap: Small,
  keep_scale: Bool,
) {
  any_ruler = Ruler { width: least + 1 + spare, min_column_width: least + 1, column_gap }
  all = drawn.map(count => Int(count))
  counts = all[..any_ruler.fitting(all, keep_scale, show_rest: false)]
  expect counts.is_empty() == all.is_empty()

  slots = any_ruler.slots(counts)
  var x = 0
  for at, slot in slots {
    expect slot.x == x and slot.width > least
    x += slot.width + column_gap
    half_share = counts[at] * (any_ruler.width + column_gap) / (2 * all.sum())
    if keep_scale { expect slot.width + column_gap >= half_share }
    for other in 0..counts.size {
      if counts[at] > counts[other] { expect slot.width >= slots[other].width }
      if counts[at] == counts[other] { expect (slot.width - slots[other].width).abs() <= 1 }
    }
  }

  expect slots.is_empty() or x - column_gap == any_ruler.width
}
