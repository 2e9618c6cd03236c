// Why what was chosen still fits, and keeps the limits, once it's put in order.

part of choice

pub proof fn order_keeps_choice_right<Item: Owned>(
  ordered: Choice<Item>,
  chosen: Choice<Item>,
  all: [Combination<Item>],
  ruler: Ruler,
  options: Options,
) {
  require chosen.is_right_for(all, ruler, options), every each in all { each.items.size > 0 }
  require is_permutation(ordered.shown, chosen.shown),
    is_permutation(ordered.omitted, chosen.omitted)
  require is_largest_first(ordered.omitted),
    ordered.omitted.first()?.items.size == chosen.omitted.first()?.items.size
  claim ordered.is_right_for(all, ruler, options)

  // `place` needs room for the columns, and for a band of the omitted items if the rest is shown.
  spec budget =
    ruler.budget(options.keep_scale, options.show_rest, all.sum(each => each.items.size))
  spec counts = ordered.shown.map(each => each.items.size)
  spec rest = if options.show_rest { ordered.omitted.sum(each => each.items.size) } else { 0 }
  claim rest >= 0 and rest == budget.rest_after(counts)
  claim ruler.has_room_for(with_band(counts, rest)) and budget.fits(with_band(counts, rest))

  totals_add_up(ordered.shown, ordered.omitted, all)
  order_takes_no_room(
    counts,
    chosen.shown.map(each => each.items.size),
    ordered.omitted.first()?.items.size,
    budget,
    options,
  )
  what_is_held_has_room(counts, ruler, budget)
  order_keeps_exceptions(ordered.shown, ordered.omitted, chosen, options)
}

proof fn order_takes_no_room(
  counts: [Int],
  chosen: [Int],
  next: Int?,
  budget: Budget,
  options: Options,
) {
  require is_permutation(counts, chosen), budget.is_spent(chosen, next, options)
  claim budget.is_spent(counts, next, options)

  permutation_sum(counts, chosen, count => count)
}

proof fn what_is_held_has_room(counts: [Int], ruler: Ruler, budget: Budget) {
  require budget == ruler.budget(budget.keep_scale, budget.show_rest, budget.total)
  require budget.holds(counts), every count in counts { count > 0 }
  require budget.total > 0 or (budget.total == 0 and counts.size == 0)

  spec all = with_band(counts, budget.rest_after(counts))
  claim ruler.has_room_for(all)

  if budget.total > 0 {
    least = 2 * budget.total * budget.min_pitch
    sum_le(all, _ => least, count => budget.need(count))
  }
}

proof fn order_keeps_exceptions<Item: Owned>(
  shown: [Combination<Item>],
  omitted: [Combination<Item>],
  chosen: Choice<Item>,
  options: Options,
) {
  require is_permutation(shown, chosen.shown), is_permutation(omitted, chosen.omitted)
  require are_omissions_small(chosen.shown, chosen.omitted, options.focus)
  require are_large_enough(chosen.shown, options.min_count, options.focus)
  claim are_omissions_small(shown, omitted, options.focus)
  claim are_large_enough(shown, options.min_count, options.focus)
}

proof fn totals_add_up<Item: Owned>(
  shown: [Combination<Item>],
  omitted: [Combination<Item>],
  all: [Combination<Item>],
) {
  require is_permutation(shown + omitted, all)
  claim shown.map(each => each.items.size).sum() + omitted.sum(each => each.items.size)
    == all.sum(each => each.items.size)
}
