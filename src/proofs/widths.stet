// The arithmetic behind the claims on widths.

part of widths

spec fn Scale.widens(self, count: Int, min_pitch: Int) -> Bool {
  count * @room < min_pitch * @items
}

// A column's pitch before rounding, multiplied by `items`.
spec fn Scale.exact_pitch(self, count: Int, min_pitch: Int) -> Int {
  max(count * @room, min_pitch * @items)
}

spec fn Scale.pitch(self, count: Int, min_pitch: Int) -> Int {
  if @items > 0 { max(count * @room / @items, min_pitch) } else { min_pitch }
}

proof fn exact_pitches_add_up(counts: [Int], widened: Int, scale: Scale, min_pitch: Int) {
  require 0 <= widened < counts.size, counts.sorted((a, b) => a < b), scale.room > 0
  require widened == 0 or scale.widens(counts[widened - 1], min_pitch)
  require not scale.widens(counts[widened], min_pitch)
  require scale.items == counts[widened..].sum()
  claim counts.sum(count => scale.exact_pitch(count, min_pitch))
    == (scale.room + widened * min_pitch) * scale.items

  sum_bounds(
    counts[..widened],
    count => scale.exact_pitch(count, min_pitch),
    min_pitch * scale.items,
    min_pitch * scale.items,
  )
  sum_scaled(
    counts[widened..],
    scale.room,
    count => count,
    count => scale.exact_pitch(count, min_pitch),
  )
}

// Rounding takes less than one unit from each column that's to scale, and nothing from the others.
proof fn rounding_loses_little(counts: [Int], scale: Scale, min_pitch: Int) {
  require scale.items > 0, scale.room > 0, every count in counts { count > 0 }

  spec exact = counts.sum(count => scale.exact_pitch(count, min_pitch))
  spec rounded = counts.sum(count => scale.pitch(count, min_pitch))
  claim rounded * scale.items <= exact
  claim exact <= (rounded + counts.count(count => not scale.widens(count, min_pitch))) * scale.items

  if counts.last() is some(last) {
    rounding_loses_little(counts[..counts.size - 1], scale, min_pitch)
  }
}

// The pitch is rounded down, or else up by one unit if the column is to scale.
spec fn Scale.is_rounded(self, pitch: Int, count: Int, min_pitch: Int) -> Bool {
  low = @pitch(count, min_pitch)
  if @widens(count, min_pitch) {
    pitch == min_pitch and low == min_pitch
  } else {
    low <= pitch <= low + 1
  }
}

proof fn rounded_pitches_are_to_scale(
  scale: Scale,
  min_pitch: Int,
  pitch: Int,
  count: Int,
  other_pitch: Int,
  other_count: Int,
) {
  require scale.items > 0, scale.room > 0, count > 0, other_count > 0
  require scale.is_rounded(pitch, count, min_pitch), not scale.widens(count, min_pitch)
  require scale.is_rounded(other_pitch, other_count, min_pitch)
  claim is_within_scale(pitch, count, other_pitch, other_count)

  prove (pitch - 1) * scale.items <= count * scale.room
}

proof fn columns_keep_half_share(counts: [Int], pitches: [Int], scale: Scale, budget: Budget) {
  require scale.items > 0, scale.room > 0, budget.total > 0, budget.keep_scale, budget.fits(counts)
  require pitches.size == counts.size
  require every at, count in counts {
    count > 0 and scale.is_rounded(pitches[at], count, budget.min_pitch)
  }

  require any count in counts { not scale.widens(count, budget.min_pitch) }
  require counts.sum(count => scale.exact_pitch(count, budget.min_pitch))
    == budget.room * scale.items
  claim every at, count in counts { budget.has_half_share(pitches[at], count) }

  // At less than half of the true scale, the pitches would add up to less than what fits.
  twice = 2 * budget.total
  if twice * scale.room < budget.room * scale.items {
    smaller_scale_takes_less(counts, scale, budget)
  }

  prove budget.room * scale.items <= twice * scale.room
}

proof fn smaller_scale_takes_less(counts: [Int], scale: Scale, budget: Budget) {
  require scale.items > 0, budget.total > 0, budget.keep_scale, every count in counts { count > 0 }
  require 2 * budget.total * scale.room < budget.room * scale.items

  spec taken = 2 * budget.total * counts.sum(count => scale.exact_pitch(count, budget.min_pitch))
  spec needed = scale.items * counts.sum(count => budget.need(count))
  claim taken + counts.count(count => not scale.widens(count, budget.min_pitch)) <= needed

  if counts.last() is some(last) {
    smaller_scale_takes_less(counts[..counts.size - 1], scale, budget)
    prove 2 * budget.total * scale.exact_pitch(last, budget.min_pitch)
        + Int(not scale.widens(last, budget.min_pitch))
      <= scale.items * budget.need(last)
  }
}
