// Decides how many columns fit in the chart's width, and how wide each one is.
//
// The arithmetic is on pitches. A pitch is a column's width plus the gap after it, so a bar is to
// scale however many gaps it crosses.

part proofs/widths

import ./rules { Budget, is_within_scale }

pub data Ruler { width: Size, min_column_width: Size, column_gap: Size }
  where 1 <= min_column_width <= width

// The last column has no gap after it, so the pitches add up to one gap more than the width.
fn Ruler.room(self) -> Int { @width + @column_gap }

fn Ruler.min_pitch(self) -> Int { @min_column_width + @column_gap }

pub spec fn Ruler.budget(self, keep_scale: Bool, show_rest: Bool, total: Int) -> Budget {
  Budget {
    room: @width + @column_gap,
    min_pitch: @min_column_width + @column_gap,
    keep_scale,
    show_rest,
    total,
  }
}

// Returns how many columns fit, taking them in the order given. Each needs the least width, and
// with `keep_scale` also half of its true share of the room. With `show_rest`, so does a band for
// all the items that come after it.
pub fn Ruler.fitting(self, counts: [Int], keep_scale: Bool, show_rest: Bool) -> Int {
  proved require every count in counts { count > 0 }
  proved require if show_rest { @width >= 2 * @min_column_width + @column_gap }
  spec budget = @budget(keep_scale, show_rest, counts.sum())
  claim 0 <= result <= counts.size
  claim if counts.size > 0 { result >= 1 }
  claim every taken in 1..result + 1 { budget.holds(counts[..taken]) }
  claim if result < counts.size { budget.is_exceeded_by(counts[..result + 1]) }

  // Lengths here are multiplied by twice the total, which makes half of a share a whole number.
  total = counts.sum()
  scale = 2 * i128(total)
  var left = scale * @room(), rest = total
  for at, count in counts {
    invariant rest == total - counts[..at].sum()
    invariant every taken in 1..at + 1 { budget.holds(counts[..taken]) }
    invariant left == budget.limit() - counts[..at].sum(each => budget.need(each))
    invariant left
      >= budget.limit()
        - scale * at * budget.min_pitch
        - if keep_scale { counts[..at].sum() * budget.room } else { 0 }

    left -= @need(count, scale, keep_scale)
    rest -= count
    for_band = if show_rest and rest > 0 { @need(rest, scale, keep_scale) } else { 0 }
    prove left == budget.limit() - counts[..at + 1].sum(each => budget.need(each))
    prove rest == total - counts[..at + 1].sum() and rest >= 0
    prove (left >= for_band) == budget.holds(counts[..at + 1])
    prove counts[..at + 1].sum() * budget.room <= counts.sum() * budget.room
    spec strip_count = at + 1 + Int(show_rest and rest > 0)
    prove left - for_band
      >= budget.limit()
        - scale * strip_count * budget.min_pitch
        - if keep_scale { total * budget.room } else { 0 }
    prove if left < for_band { budget.is_crowded_by(strip_count) } by {
      scaling_keeps_order(
        strip_count * budget.min_pitch * (if keep_scale { 2 } else { 1 }),
        budget.room,
        counts.sum(),
      )
    }

    // The first column always fits, since with a band the width holds two of the narrowest.
    prove if at == 0 { left >= for_band } by {
      scaling_keeps_order(2 * budget.min_pitch, budget.room, total)
    }

    if left < for_band { return at }
  }

  counts.size
}

// The least pitch for so many items, multiplied by `scale`, which is twice the total.
fn Ruler.need(self, count: Int, scale: i128, keep_scale: Bool) -> i128 {
  half_share = if keep_scale { i128(count) * @room() } else { 0 }
  max(scale * @min_pitch(), half_share)
}

pub data Slot { x: Int, width: Int, is_widened: Bool }

// Shares the whole width among columns that fit, in proportion to their counts. A column that would
// be too narrow is widened, at the expense of the others.
pub fn Ruler.slots(self, counts: [Int]) -> List<Slot> {
  proved require @has_room_for(counts)
  claim result.size == counts.size
  claim every at, slot in result {
    slot.x == (if at == 0 { 0 } else { result[at - 1].x + result[at - 1].width + @column_gap })
  }

  claim if result.last() is some(last) { last.x + last.width == @width }
  claim every at, slot in result {
    slot.width >= @min_column_width
      and every before in 0..at { result[before].x + result[before].width <= slot.x }
  }

  claim every at, slot in result {
    if slot.is_widened {
      slot.width == @min_column_width
    } else {
      every other in 0..counts.size {
        is_within_scale(
          slot.width + @column_gap,
          counts[at],
          result[other].width + @column_gap,
          counts[other],
        )
      }
    }
  }

  claim every budget: Budget {
    if budget == @budget(true, budget.show_rest, budget.total)
        and budget.total > 0
        and budget.fits(counts) {
      every at, slot in result { budget.has_half_share(slot.width + @column_gap, counts[at]) }
    }
  }

  scale = @scale_for(counts)
  var pitches = counts.map(count => max(scale.length(count), @min_pitch()))

  spec rounded = pitches
  spec min_pitch = @min_pitch()

  prove if counts.size > 0 {
    0 <= @room() - pitches.sum() <= counts.count(count => not scale.widens(count, min_pitch))
  } by {
    rounding_loses_little(counts, scale, min_pitch)
    scaling_keeps_order(pitches.sum(), @room(), scale.items)
    scaling_keeps_order(
      @room(),
      pitches.sum() + counts.count(count => not scale.widens(count, min_pitch)),
      scale.items,
    )
  }

  // What rounding left over goes to the columns that lost the most by it.
  to_scale = List
    .filled_by(counts.size, at => at)
    .filter(at => scale.length(counts[at]) >= @min_pitch())
    .sorted_by(at => -scale.remainder(counts[at]))

  prove every count in counts {
    (scale.length(count) >= min_pitch) == not scale.widens(count, min_pitch)
  }

  prove to_scale.size == counts.count(count => not scale.widens(count, min_pitch))
  prove to_scale.all_distinct(at => at)

  for done, at in to_scale.first_items(@room() - pitches.sum()) {
    invariant every i in 0..counts.size { pitches[i] == rounded[i] + Int(to_scale[..done].has(i)) }
    invariant pitches.size == counts.size and pitches.sum() == rounded.sum() + done

    pitches[at] += 1
  }

  prove every at, count in counts { scale.is_rounded(pitches[at], count, min_pitch) }
  prove every a in 0..counts.size {
    every b in 0..counts.size {
      if not scale.widens(counts[a], min_pitch) {
        is_within_scale(pitches[a], counts[a], pitches[b], counts[b])
      }
    }
  } by {
    rounded_pitches_are_to_scale(scale, min_pitch, pitches[a], counts[a], pitches[b], counts[b])
  }

  prove every budget: Budget {
    if budget == @budget(true, budget.show_rest, budget.total)
        and budget.total > 0
        and budget.fits(counts) {
      every at, count in counts { budget.has_half_share(pitches[at], count) }
    }
  } by {
    if counts.size > 0 { columns_keep_half_share(counts, pitches, scale, budget) }
  }

  var slots = List<Slot>(), x = 0
  for at, pitch in pitches {
    invariant slots.size == at and every done, slot in slots {
      slot.width + @column_gap == pitches[done]
        and slot.is_widened == scale.widens(counts[done], min_pitch)
    }

    is_widened = scale.length(counts[at]) < @min_pitch()
    slots.push(Slot { x, width: pitch - @column_gap, is_widened })
    x += pitch
  }

  slots
}

// Says that so many items take up so much room.
type Scale { room: Int, items: Int }

fn Scale.length(self, count: Int) -> Int { Int(i128(count) * @room / @items) }

fn Scale.remainder(self, count: Int) -> Int { Int(i128(count) * @room % @items) }

// Returns the scale that's left for the other columns once the smallest have been widened.
fn Ruler.scale_for(self, counts: [Int]) -> Scale {
  proved require @has_room_for(counts)
  claim if counts.size > 0 {
    result.items > 0
      and result.room > 0
      and counts.sum(count => result.exact_pitch(count, @min_pitch())) == @room() * result.items
  }

  claim counts.size == 0 or any count in counts { not result.widens(count, @min_pitch()) }

  var scale = Scale { room: @room(), items: counts.sum() }
  spec min_pitch = @min_pitch()
  smallest_first = counts.sorted()
  spec var widened = 0
  for at, count in smallest_first {
    invariant scale.room == @room() - at * min_pitch and scale.items == smallest_first[at..].sum()

    if scale.length(count) >= @min_pitch() { break }
    scale = Scale { room: scale.room - @min_pitch(), items: scale.items - count }
    spec widened += 1
  }

  prove if counts.size > 0 {
    scale.items > 0
      and scale.room > 0
      and smallest_first.sum(count => scale.exact_pitch(count, min_pitch)) == @room() * scale.items
  } by {
    exact_pitches_add_up(smallest_first, widened, scale, min_pitch)
  }

  scale
}

pub spec fn Ruler.has_room_for(self, counts: [Int]) -> Bool {
  (every count in counts { count > 0 })
    and counts.size * (@min_column_width + @column_gap) <= @width + @column_gap
}
