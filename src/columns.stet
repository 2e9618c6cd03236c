// Chooses the combinations to show, and makes columns of them.

part proofs/columns

import ../setbars { Band, Column, Combination, Options }
import ./order/order { by_size_and_sets }
import ./rules {
  Budget, are_to_scale, breaks_no_set, combinations_in, comes_first, fill_width, has_focus,
  is_at_right_edge, is_largest_first, is_unbroken, lie_within, run_left_to_right, strips_of,
}
import ./widths { Ruler }

pub data Selection<Item: Owned> { shown: List<Combination<Item>>, omitted: List<Combination<Item>> }

// Shows as many combinations as fit and the caller's limits allow, largest first, and puts them in
// the order for the chart.
pub fn select<Item: Copy + Owned>(
  take largest_first: List<Combination<Item>>,
  ruler: Ruler,
  options: Options,
) -> Selection<Item> {
  proved require every each in largest_first { each.items.size > 0 }
  proved require is_largest_first(largest_first)
  proved require if options.show_rest {
    ruler.width >= 2 * ruler.min_column_width + ruler.column_gap
  }

  spec unordered = choose(old largest_first, ruler, Options { ..options, focus_first: false })
  claim is_permutation(result.shown, unordered.shown)
    and identical(result.omitted, by_size_and_sets(unordered.omitted))
  claim is_permutation(result.shown + result.omitted, old largest_first)
  claim result.shown.is_empty() == (old largest_first).is_empty()
  claim if options.focus is some(set) {
    is_unbroken(set, result.shown)
      and if (old largest_first).any(each => each.sets.has(set)) {
        result.shown.any(each => each.sets.has(set))
      }
  }

  claim if options.focus_first and options.focus is some(set) {
    comes_first(set, result.shown) or breaks_no_set(result.shown)
  }

  spec budget = ruler.budget(
    options.keep_scale,
    options.show_rest,
    (old largest_first).sum(each => each.items.size),
  )
  claim budget.is_spent(
    result.shown.map(each => each.items.size),
    result.omitted.first()?.items.size,
    options,
  )
  spec shown_counts = result.shown.map(each => each.items.size)
  claim ruler.has_room_for(with_band(shown_counts, budget.rest_after(shown_counts)))
  claim if options.max_columns is some(most) { result.shown.size <= most }
  claim are_large_enough(result.shown, options.min_count, options.focus)
  claim is_largest_first(result.omitted)
  claim are_omissions_small(result.shown, result.omitted, options.focus)

  Selection { shown: taken, omitted: left } = take choose(largest_first, ruler, options)
  spec chosen = Selection { shown: taken, omitted: left }
  spec chosen_counts = taken.map(each => each.items.size)
  prove are_large_enough(taken, options.min_count, options.focus)
  prove are_omissions_small(taken, left, options.focus) and is_largest_first(left)
  prove is_permutation(taken + left, old largest_first)
  prove budget.is_spent(chosen_counts, left.first()?.items.size, options)

  shown = order.arrange(taken, options.focus, options.focus_first)
  omitted = by_size_and_sets(left)
  proof order_loses_nothing(shown, omitted, chosen, old largest_first)
  proof order_takes_no_room(
    shown.map(each => each.items.size),
    chosen_counts,
    omitted.first()?.items.size,
    budget,
    options,
  )
  proof what_is_held_has_room(shown.map(each => each.items.size), ruler, budget)
  proof order_keeps_exceptions(shown, omitted, chosen, options)
  Selection { shown, omitted }
}

// Settles what's shown, and leaves it in the order in which it was taken.
pub fn choose<Item: Owned>(
  take largest_first: List<Combination<Item>>,
  ruler: Ruler,
  options: Options,
) -> Selection<Item> {
  proved require every each in largest_first { each.items.size > 0 }
  proved require is_largest_first(largest_first)
  proved require if options.show_rest {
    ruler.width >= 2 * ruler.min_column_width + ruler.column_gap
  }

  var shown = by_priority(largest_first, options.focus)
  omitted = shown.split_off(count_to_show(counts(shown), ruler, options))
  Selection { shown, omitted }
}

// Moves the focus's largest combination to the front, so that the focus is never left without a
// bar.
fn by_priority<Item: Owned>(
  take largest_first: List<Combination<Item>>,
  focus: Int?,
) -> List<Combination<Item>> {
  proved require is_largest_first(largest_first)
  claim is_permutation(result, old largest_first)
  claim is_by_priority(result, focus)
  claim if focus is some(set) and (old largest_first).any(each => each.sets.has(set)) {
    result[0].sets.has(set)
  }

  if focus is some(set) and largest_first.find_where(each => each.sets.has(set)) is some(at) {
    largest_first[..at + 1].rotate_right(1)
  }

  largest_first
}

// Combinations are taken in the order given, up to the first that doesn't fit or breaks a limit.
fn count_to_show(counts: [Int], ruler: Ruler, options: Options) -> Int {
  proved require every count in counts { count > 0 }
  proved require if options.show_rest {
    ruler.width >= 2 * ruler.min_column_width + ruler.column_gap
  }

  spec budget = ruler.budget(options.keep_scale, options.show_rest, counts.sum())
  claim min(1, counts.size) <= result <= counts.size
  claim if options.max_columns is some(most) { result <= most }
  claim every at in 1..result { counts[at] >= options.min_count }
  claim budget.is_spent(counts[..result], counts.get(result), options)

  fitting = ruler.fitting(counts, options.keep_scale, options.show_rest)
  prove if fitting < counts.size {
    counts[..fitting + 1] == counts[..fitting] + [counts[fitting]]
  }

  min(fitting, within_limits(counts, options))
}

// Returns how many combinations the caller's limits allow, taking them in the order given. The
// first is always allowed.
fn within_limits(counts: [Int], options: Options) -> Int {
  claim min(1, counts.size) <= result <= counts.size
  claim if options.max_columns is some(most) { result <= most }
  claim every at in 1..result { counts[at] >= options.min_count }
  claim if result < counts.size {
    options.max_columns == result or counts[result] < options.min_count
  }

  for at in 1..counts.size {
    if options.max_columns == at or counts[at] < options.min_count { return at }
  }

  counts.size
}

fn counts<Item: Owned>(combinations: [Combination<Item>]) -> List<Int> {
  claim result == combinations.map(each => each.items.size)

  combinations.map(combination => combination.items.size)
}

pub data Placement<Item: Owned> { columns: List<Column<Item>>, band: Band? }

// Shares the width among combinations that fit, keeping their order, and a band for `rest` items
// unless that's 0.
pub fn place<Item: Owned>(
  take combinations: List<Combination<Item>>,
  rest: Int,
  ruler: Ruler,
) -> Placement<Item> {
  proved require rest >= 0
  proved require ruler.has_room_for(with_band(combinations.map(each => each.items.size), rest))
  spec strips = strips_of(result.columns, result.band)
  claim result.columns.size == old combinations.size and run_left_to_right(result.columns)
  claim (result.band is none) == (rest == 0)
  claim if result.band is some(band) {
    band.count == rest and is_at_right_edge(band, result.columns, ruler.width)
  }

  claim fill_width(strips, ruler.width, ruler.min_column_width, ruler.column_gap)
  claim lie_within(result.columns, ruler.width)
  claim are_to_scale(strips, ruler.min_column_width, ruler.column_gap)
  claim every budget: Budget {
    if budget == ruler.budget(true, budget.show_rest, budget.total)
        and budget.total > 0
        and budget.fits(with_band((old combinations).map(each => each.items.size), rest)) {
      every strip in strips {
        budget.has_half_share(strip.width + ruler.column_gap, strip.count)
      }
    }
  }

  claim result.columns.sum(each => each.items.size)
    == (old combinations).sum(each => each.items.size)
  claim every focus: Int? {
    result.columns.count(each => has_focus(each.sets, focus))
      == (old combinations).count(each => has_focus(each.sets, focus))
  }

  claim result.columns.map(each => each.items.size)
    == (old combinations).map(each => each.items.size)
  claim every item: Item {
    result.columns.sum(each => each.items.count_of(item))
      == (old combinations).sum(each => each.items.count_of(item))
  }

  claim every at, each in old combinations {
    result.columns[at].sets == each.sets and identical(result.columns[at].items, each.items)
  }

  claim identical(combinations_in(result.columns), old combinations)

  var all_counts = counts(combinations)
  if rest > 0 { all_counts.push(rest) }
  slots = ruler.slots(all_counts)
  var columns = List<Column<Item>>()
  for at, combination in take combinations {
    Combination { sets, items } = take combination
    slot = slots[at]
    columns.push(Column { sets, items, x: slot.x, width: slot.width, is_widened: slot.is_widened })
  }

  band = slots.get(columns.size)
    .map(last => Band { count: rest, x: last.x, width: last.width, is_widened: last.is_widened })
  spec placed = strips_of(columns, band)
  prove placed.size == slots.size and every at, strip in placed {
    strip.count == all_counts[at]
      and strip.x == slots[at].x
      and strip.width == slots[at].width
      and strip.is_widened == slots[at].is_widened
  }

  Placement { columns, band }
}

// The counts of the columns, and then that of the band if there is one.
pub spec fn with_band(counts: [Int], rest: Int) -> [Int] {
  if rest > 0 { counts + [rest] } else { counts }
}

// A column under the least count is the only one, or the focus's only one.
spec fn are_large_enough<Item: Owned>(
  shown: [Combination<Item>],
  min_count: Int,
  focus: Int?,
) -> Bool {
  every kept in shown {
    if kept.items.size < min_count and shown.size > 1 {
      has_focus(kept.sets, focus) and shown.count(each => has_focus(each.sets, focus)) == 1
    }
  }
}

// They're largest first, except that the focus's largest may come before larger ones.
spec fn is_by_priority<Item: Owned>(all: [Combination<Item>], focus: Int?) -> Bool {
  every at, each in all {
    every later in at..all.size {
      if all[later].items.size > each.items.size {
        at == 0 and has_focus(each.sets, focus) and not has_focus(all[later].sets, focus)
      }
    }
  }
}

spec fn are_omissions_small<Item: Owned>(
  shown: [Combination<Item>],
  omitted: [Combination<Item>],
  focus: Int?,
) -> Bool {
  every kept in shown {
    every lost in omitted {
      if lost.items.size > kept.items.size {
        has_focus(kept.sets, focus)
          and not has_focus(lost.sets, focus)
          and shown.count(each => has_focus(each.sets, focus)) == 1
      }
    }
  }
}
