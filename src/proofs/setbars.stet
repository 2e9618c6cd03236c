// The lemmas that `layout` uses, in the order in which it does. Each is followed by its own steps.

part of setbars

// What grouping claims of all the combinations still holds once they're split and reordered.
proof fn every_item_is_listed<Item: Key + Owned>(
  shown: [Combination<Item>],
  omitted: [Combination<Item>],
  all: [Combination<Item>],
  sets: [NamedSet<Item>],
) {
  require is_permutation(shown + omitted, all)
  require every each in all { is_combination(each.sets, each.items, sets) }
  require every item: Item {
    all.sum(each => each.items.count_of(item)) == Int(is_given(item, sets))
  }

  require every number, set in sets {
    set.items.is_empty() or any each in all { each.sets.has(number) }
  }

  claim every each in shown + omitted { is_combination(each.sets, each.items, sets) }
  claim every item: Item {
    (shown + omitted).sum(each => each.items.count_of(item)) == Int(is_given(item, sets))
  }

  claim every number, set in sets {
    set.items.is_empty()
      or (any each in shown { each.sets.has(number) })
      or any each in omitted { each.sets.has(number) }
  }
}

proof fn omitted_counts_are_shares<Item: Key + Owned>(
  counts: [SetCount],
  omitted: [Combination<Item>],
  sets: [NamedSet<Item>],
) {
  require counts.size == sets.size,
    every set, count in counts { count.omitted == items_in(set, omitted) }
  require every each in omitted { is_combination(each.sets, each.items, sets) }
  claim (omitted.sum(each => each.items.size) > 0) == not omitted.is_empty()
  claim every set, count in counts {
    0 <= count.omitted <= omitted.sum(each => each.items.size)
      and (count.omitted > 0) == has_omitted_items(sets[set], omitted)
  } by {
    prove every each in omitted {
      each.sets.has(set) == not are_disjoint(each.items, sets[set].items)
    }
  }
}

proof fn counts_are_right<Item: Key + Owned>(
  counts: [SetCount],
  shown: [Combination<Item>],
  omitted: [Combination<Item>],
  columns: [Column<Item>],
  sets: [NamedSet<Item>],
) {
  require counts.size == sets.size,
    every set, count in counts {
      count.shown == items_in(set, shown) and count.omitted == items_in(set, omitted)
    }

  require every each in shown + omitted { is_combination(each.sets, each.items, sets) }
  require every item: Item {
    (shown + omitted).sum(each => each.items.count_of(item)) == Int(is_given(item, sets))
  }

  require columns.size == shown.size,
    every at, each in shown {
      columns[at].sets == each.sets and identical(columns[at].items, each.items)
    }

  claim every set, count in counts {
    count.shown + count.omitted == SpecSet.of(sets[set].items).size()
  } by {
    each_member_counts_once(set, shown + omitted, sets)
  }

  claim every set, count in counts {
    count.shown == columns.sum(each => if each.sets.has(set) { each.items.size } else { 0 })
  }
}

// The items of all the combinations that name the set.
spec fn members<Item: Key + Owned>(set: Int, all: [Combination<Item>]) -> [Item] {
  claim result.size == items_in(set, all)
  claim every item: Item {
    result.count_of(item)
      == all.sum(each => if each.sets.has(set) { each.items.count_of(item) } else { 0 })
  }

  last = all.last() else return []
  before = members(set, all[..all.size - 1])
  if last.sets.has(set) { before + last.items } else { before }
}

proof fn each_member_counts_once<Item: Key + Owned>(
  set: Int,
  all: [Combination<Item>],
  sets: [NamedSet<Item>],
) {
  require 0 <= set < sets.size, every each in all { is_combination(each.sets, each.items, sets) }
  require every item: Item {
    all.sum(each => each.items.count_of(item)) == Int(is_given(item, sets))
  }

  claim items_in(set, all) == SpecSet.of(sets[set].items).size()

  listed = members(set, all)
  prove every item: Item { listed.count_of(item) == Int(sets[set].items.has(item)) } by {
    prove every each in all {
      if each.items.has(item) { each.sets.has(set) == sets[set].items.has(item) }
    }
  }

  prove every at in 0..listed.size {
    every before in 0..at { listed[before] != listed[at] }
  } by {
    if listed[before] == listed[at] { count_of_repeated(listed, before, at) }
  }

  distinct = SpecSet.of(sets[set].items).keys()
  pigeonhole(listed, item => item, distinct)
  pigeonhole(distinct, item => item, listed)
}

proof fn sets_meet_in_combinations<Item: Key + Owned>(
  sets: [NamedSet<Item>],
  all: [Combination<Item>],
  by_set: [List<Size>],
) {
  require by_set.size == sets.size,
    every each in all { is_combination(each.sets, each.items, sets) }
  require every set in sets {
    every item in set.items {
      any each in all { each.items.has(item) }
    }
  }

  require every at, each in all {
    every set in 0..sets.size {
      if each.sets.has(set) { by_set[set].has(at) }
    }
  }

  claim every a in 0..sets.size {
    every b in 0..sets.size {
      if are_disjoint(by_set[a], by_set[b]) { are_disjoint(sets[a].items, sets[b].items) }
    }
  }
}

proof fn bars_cover_members<Item: Key + Owned>(
  drawn: [Track],
  columns: [Column<Item>],
  sets: [NamedSet<Item>],
) {
  require every track in drawn {
    0 <= track.set < sets.size and are_bars_of(track.set, track.bars, columns)
  }

  require every each in columns { is_combination(each.sets, each.items, sets) }
  claim every track in drawn {
    every at, column in columns {
      every item in column.items { covers(track.bars, at) == sets[track.set].items.has(item) }
    }
  }
}

proof fn right_sets_are_drawn<Item: Key + Owned>(
  drawn: [Track],
  columns: [Column<Item>],
  omitted: [Combination<Item>],
  sets: [NamedSet<Item>],
  show_rest: Bool,
) {
  require every each in columns { is_combination(each.sets, each.items, sets) }
  require every each in omitted { is_combination(each.sets, each.items, sets) }
  require every number, set in sets {
    set.items.is_empty()
      or (any each in columns { each.sets.has(number) })
      or any each in omitted { each.sets.has(number) }
  }

  require has_tracks_for(sets.size, drawn, columns)
  require every track in drawn {
    0 <= track.set < sets.size
      and are_bars_of(track.set, track.bars, columns)
      and (track.bars.size > 0 or (show_rest and has_omitted_items(sets[track.set], omitted)))
  }

  require every number, set in sets {
    if show_rest and has_omitted_items(set, omitted) {
      any track in drawn { track.set == number }
    }
  }

  claim every track in drawn { not sets[track.set].items.is_empty() }
  claim every number, set in sets {
    (every track in drawn { track.set != number })
      == if show_rest {
        set.items.is_empty()
      } else {
        every column in columns { are_disjoint(column.items, set.items) }
      }
  }

  prove every track in drawn { not sets[track.set].items.is_empty() } by {
    if track.bars.size > 0 { drawn_set_has_items(track, columns, sets) }
  }

  if not show_rest { tracks_are_for_shown_sets(drawn, columns, sets) }
}

proof fn drawn_set_has_items<Item: Key + Owned>(
  track: Track,
  columns: [Column<Item>],
  sets: [NamedSet<Item>],
) {
  require 0 <= track.set < sets.size,
    are_bars_of(track.set, track.bars, columns),
    track.bars.size > 0
  require every each in columns { is_combination(each.sets, each.items, sets) }
  claim not sets[track.set].items.is_empty()

  at = track.bars[0].first_column
  prove covers(track.bars, at) and columns[at].sets.has(track.set)
}

proof fn tracks_are_for_shown_sets<Item: Key + Owned>(
  drawn: [Track],
  columns: [Column<Item>],
  sets: [NamedSet<Item>],
) {
  require every track in drawn {
    are_bars_of(track.set, track.bars, columns) and track.bars.size > 0
  }

  require every each in columns { is_combination(each.sets, each.items, sets) }
  require has_tracks_for(sets.size, drawn, columns)
  claim every number, set in sets {
    (every track in drawn { track.set != number })
      == every column in columns { are_disjoint(column.items, set.items) }
  }
}

proof fn focus_is_kept<Item: Owned>(
  drawn: [Track],
  shown: [Combination<Item>],
  columns: [Column<Item>],
  set_count: Int,
  options: Options,
) {
  require columns.size == shown.size, every at, each in shown { columns[at].sets == each.sets }
  require if columns.size > 0 { columns[0].x == 0 }
  require has_tracks_for(set_count, drawn, columns)
  require every track in drawn { are_bars_of(track.set, track.bars, columns) }
  require if options.focus is some(set) {
    0 <= set < set_count
      and is_unbroken(set, shown)
      and if options.focus_first { comes_first(set, shown) or breaks_no_set(shown) }
  }

  claim if options.focus is some(set) and any each in shown { each.sets.has(set) } {
    any track in drawn { track.set == set and track.bars.size == 1 }
  }

  claim if options.focus_first and any track in drawn { track.bars.size > 1 } {
    every track in drawn {
      every bar in track.bars {
        if options.focus == track.set { bar.first_column == 0 and bar.x == 0 }
      }
    }
  }

  prove every track in drawn {
    if is_unbroken(track.set, shown) { track.bars.size <= 1 }
  } by {
    if is_unbroken(track.set, shown) { unbroken_set_has_one_bar(track, shown, columns) }
  }
}

proof fn unbroken_set_has_one_bar<Item: Owned>(
  track: Track,
  shown: [Combination<Item>],
  columns: [Column<Item>],
) {
  require columns.size == shown.size, every at, each in shown { columns[at].sets == each.sets }
  require is_unbroken(track.set, shown), are_bars_of(track.set, track.bars, columns)
  claim track.bars.size <= 1

  // With two bars, the column after the first would be between two of the set's.
  if track.bars.size > 1 {
    gap = track.bars[0].last_column + 1
    next = track.bars[1].first_column
    prove covers(track.bars, gap - 1) and covers(track.bars, next) and not covers(track.bars, gap)
    prove shown[gap - 1].sets.has(track.set)
      and shown[next].sets.has(track.set)
      and not shown[gap].sets.has(track.set)
  }
}
