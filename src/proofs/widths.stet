// The arithmetic behind the claims on widths.

part of widths

spec fn Scale.widens(self, count: Int, min_pitch: Int) -> Bool {
  count * @room < min_pitch * @items
}

// A column's pitch before rounding, multiplied by `items`.
spec fn Scale.exact_pitch(self, count: Int, min_pitch: Int) -> Int {
  max(count * @room, min_pitch * @items)
}

spec fn Scale.pitch(self, count: Int, min_pitch: Int) -> Int {
  if @items > 0 { max(count * @room / @items, min_pitch) } else { min_pitch }
}

proof fn exact_pitches_add_up(counts: [Int], widened: Int, scale: Scale, min_pitch: Int) {
  require 0 <= widened < counts.size, counts.sorted((a, b) => a < b), scale.room > 0
  require widened == 0 or scale.widens(counts[widened - 1], min_pitch)
  require not scale.widens(counts[widened], min_pitch)
  require scale.items == counts[widened..].sum()
  claim counts.sum(count => scale.exact_pitch(count, min_pitch))
    == (scale.room + widened * min_pitch) * scale.items

  prove every count in counts[..widened] {
    scale.exact_pitch(count, min_pitch) == min_pitch * scale.items
  } by {
    scaling_keeps_order(count, counts[widened - 1], scale.room)
  }

  prove every count in counts[widened..] {
    scale.exact_pitch(count, min_pitch) == scale.room * count
  } by {
    scaling_keeps_order(counts[widened], count, scale.room)
  }

  sum_bounds(
    counts[..widened],
    count => scale.exact_pitch(count, min_pitch),
    min_pitch * scale.items,
    min_pitch * scale.items,
  )
  sum_scaled(
    counts[widened..],
    scale.room,
    count => count,
    count => scale.exact_pitch(count, min_pitch),
  )
  sum_join(counts[..widened], counts[widened..], count => scale.exact_pitch(count, min_pitch))
}

// Rounding takes less than one unit from each column that's to scale, and nothing from the others.
proof fn rounding_loses_little(counts: [Int], scale: Scale, min_pitch: Int) {
  require scale.items > 0, scale.room > 0, every count in counts { count > 0 }

  spec exact = counts.sum(count => scale.exact_pitch(count, min_pitch))
  spec rounded = counts.sum(count => scale.pitch(count, min_pitch))
  claim rounded * scale.items <= exact
  claim exact <= (rounded + counts.count(count => not scale.widens(count, min_pitch))) * scale.items

  if counts.last() is some(last) {
    rounding_loses_little(counts[..counts.size - 1], scale, min_pitch)
    scaling_keeps_order(last * scale.room / scale.items, min_pitch, scale.items)
  }
}
