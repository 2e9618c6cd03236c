// Decides which combinations are shown. They wait in a queue, and are taken from its front until
// one doesn't fit or breaks a limit. order/order.stet decides what order they're then drawn in.

part proofs/choice

import ../setbars { Combination, NamedSet, Options }
import ./columns { with_band }
import ./lottery { Lottery }
import ./rules { Budget, has_focus, is_largest_first }
import ./widths { Ruler }

pub data Choice<Item: Owned> { shown: List<Combination<Item>>, omitted: List<Combination<Item>> }

// Takes all the combinations of the sets, in any order. Returns them in the order of the queue.
pub fn choose<Item: Owned>(
  take all: List<Combination<Item>>,
  sets: [NamedSet<Item>],
  ruler: Ruler,
  options: Options,
) -> Choice<Item> {
  proved require every each in all { each.items.size > 0 }
  proved require if options.show_rest {
    ruler.width >= 2 * ruler.min_column_width + ruler.column_gap
  }

  claim result.is_right_for(old all, ruler, options)

  lottery = Lottery.new(sets.map(set => set.name.text[..]))
  queue = with_focus_in_front(by_size_and_lot(all, lottery), options.focus)
  take_from(queue, ruler, options)
}

// The largest come first, and those of one size go by lot.
fn by_size_and_lot<Item: Owned>(
  take all: List<Combination<Item>>,
  lottery: Lottery,
) -> List<Combination<Item>> {
  claim is_permutation(result, old all) and is_largest_first(result)

  all.sort_by(each => (-each.items.size, lottery.lot(each.sets), each.sets[..]))
  all
}

// Moves the focus's largest combination to the front, so that the focus is never left without a
// bar.
fn with_focus_in_front<Item: Owned>(
  take largest_first: List<Combination<Item>>,
  focus: Int?,
) -> List<Combination<Item>> {
  proved require is_largest_first(largest_first)
  claim is_permutation(result, old largest_first)
  claim is_by_priority(result, focus)
  claim if focus is some(set) and (old largest_first).any(each => each.sets.has(set)) {
    result[0].sets.has(set)
  }

  if focus is some(set) and largest_first.find_where(each => each.sets.has(set)) is some(at) {
    largest_first[..at + 1].rotate_right(1)
  }

  largest_first
}

// Shows as many as it can from the front of the queue, and omits the others.
fn take_from<Item: Owned>(
  take queue: List<Combination<Item>>,
  ruler: Ruler,
  options: Options,
) -> Choice<Item> {
  proved require every each in queue { each.items.size > 0 }
  proved require is_by_priority(queue, options.focus)
  proved require if options.show_rest {
    ruler.width >= 2 * ruler.min_column_width + ruler.column_gap
  }

  spec budget =
    ruler.budget(options.keep_scale, options.show_rest, (old queue).sum(each => each.items.size))
  claim budget.is_spent(
    result.shown.map(each => each.items.size),
    result.omitted.first()?.items.size,
    options,
  )
  claim are_large_enough(result.shown, options.min_count, options.focus)
  claim are_omissions_small(result.shown, result.omitted, options.focus)

  omitted = queue.split_off(count_to_show(queue.map(each => each.items.size), ruler, options))
  Choice { shown: queue, omitted }
}

// Combinations are taken in the order given, up to the first that doesn't fit or breaks a limit.
fn count_to_show(counts: [Int], ruler: Ruler, options: Options) -> Int {
  proved require every count in counts { count > 0 }
  proved require if options.show_rest {
    ruler.width >= 2 * ruler.min_column_width + ruler.column_gap
  }

  spec budget = ruler.budget(options.keep_scale, options.show_rest, counts.sum())
  claim min(1, counts.size) <= result <= counts.size
  claim if options.max_columns is some(most) { result <= most }
  claim every at in 1..result { counts[at] >= options.min_count }
  claim budget.is_spent(counts[..result], counts.get(result), options)

  fitting = ruler.fitting(counts, options.keep_scale, options.show_rest)
  min(fitting, within_limits(counts, options))
}

// Returns how many combinations the caller's limits allow, taking them in the order given. The
// first is always allowed.
fn within_limits(counts: [Int], options: Options) -> Int {
  claim min(1, counts.size) <= result <= counts.size
  claim if options.max_columns is some(most) { result <= most }
  claim every at in 1..result { counts[at] >= options.min_count }
  claim if result < counts.size {
    options.max_columns == result or counts[result] < options.min_count
  }

  for at in 1..counts.size {
    if options.max_columns == at or counts[at] < options.min_count { return at }
  }

  counts.size
}

// The rules for what's shown. None of them depends on the order of what's shown.
pub spec fn Choice.is_right_for(
  self,
  all: [Combination<Item>],
  ruler: Ruler,
  options: Options,
) -> Bool {
  budget = ruler.budget(options.keep_scale, options.show_rest, all.sum(each => each.items.size))
  is_permutation(@shown + @omitted, all)
    and @shown.is_empty() == all.is_empty()
    and (if options.focus is some(set) and all.any(each => each.sets.has(set)) {
      @shown.any(each => each.sets.has(set))
    })
    and budget.is_spent(@shown.map(each => each.items.size), @omitted.first()?.items.size, options)
    and (if options.max_columns is some(most) { @shown.size <= most })
    and are_large_enough(@shown, options.min_count, options.focus)
    and is_largest_first(@omitted)
    and are_omissions_small(@shown, @omitted, options.focus)
}

// A column under the least count is the only one, or the focus's only one.
spec fn are_large_enough<Item: Owned>(
  shown: [Combination<Item>],
  min_count: Int,
  focus: Int?,
) -> Bool {
  every kept in shown {
    if kept.items.size < min_count and shown.size > 1 {
      has_focus(kept.sets, focus) and shown.count(each => has_focus(each.sets, focus)) == 1
    }
  }
}

// They're largest first, except that the focus's largest may come before larger ones.
spec fn is_by_priority<Item: Owned>(all: [Combination<Item>], focus: Int?) -> Bool {
  every at, each in all {
    every later in at..all.size {
      if all[later].items.size > each.items.size {
        at == 0 and has_focus(each.sets, focus) and not has_focus(all[later].sets, focus)
      }
    }
  }
}

spec fn are_omissions_small<Item: Owned>(
  shown: [Combination<Item>],
  omitted: [Combination<Item>],
  focus: Int?,
) -> Bool {
  every kept in shown {
    every lost in omitted {
      if lost.items.size > kept.items.size {
        has_focus(kept.sets, focus)
          and not has_focus(lost.sets, focus)
          and shown.count(each => has_focus(each.sets, focus)) == 1
      }
    }
  }
}
