// The longer steps in the proof of `layout`.

part of setbars

proof fn sets_meet_in_combinations<Item: Key + Owned>(
  sets: [NamedSet<Item>],
  all: [Combination<Item>],
  by_set: [List<Size>],
) {
  require by_set.size == sets.size,
    every each in all { is_combination(each.sets, each.items, sets) }
  require every set in sets {
    every item in set.items {
      any each in all { each.items.has(item) }
    }
  }

  require every at, each in all {
    every set in 0..sets.size {
      if each.sets.has(set) { by_set[set].has(at) }
    }
  }

  claim every a in 0..sets.size {
    every b in 0..sets.size {
      if are_disjoint(by_set[a], by_set[b]) { are_disjoint(sets[a].items, sets[b].items) }
    }
  }
}

proof fn drawn_set_has_items<Item: Key + Owned>(
  track: Track,
  columns: [Column<Item>],
  sets: [NamedSet<Item>],
) {
  require 0 <= track.set < sets.size,
    are_bars_of(track.set, track.bars, columns),
    track.bars.size > 0
  require every each in columns { is_combination(each.sets, each.items, sets) }
  claim not sets[track.set].items.is_empty()

  at = track.bars[0].first_column
  prove covers(track.bars, at) and columns[at].sets.has(track.set)
}

proof fn shown_set_has_bar<Item: Owned>(
  set: Int,
  drawn: [Track],
  columns: [Column<Item>],
  set_count: Int,
) {
  require 0 <= set < set_count, has_tracks_for(set_count, drawn, columns)
  require every track in drawn { are_bars_of(track.set, track.bars, columns) }
  require any column in columns { column.sets.has(set) }
  claim any track in drawn { track.set == set and track.bars.size > 0 }
}

proof fn unbroken_set_has_one_bar<Item: Owned>(
  track: Track,
  shown: [Combination<Item>],
  columns: [Column<Item>],
) {
  require columns.size == shown.size, every at, each in shown { columns[at].sets == each.sets }
  require is_unbroken(track.set, shown), are_bars_of(track.set, track.bars, columns)
  claim track.bars.size <= 1

  // With two bars, the column after the first would be between two of the set's.
  if track.bars.size > 1 {
    gap = track.bars[0].last_column + 1
    next = track.bars[1].first_column
    prove covers(track.bars, gap - 1) and covers(track.bars, next) and not covers(track.bars, gap)
    prove shown[gap - 1].sets.has(track.set)
      and shown[next].sets.has(track.set)
      and not shown[gap].sets.has(track.set)
  }
}

proof fn first_set_starts_at_edge<Item: Owned>(
  set: Int,
  drawn: [Track],
  shown: [Combination<Item>],
  columns: [Column<Item>],
) {
  require columns.size == shown.size, every at, each in shown { columns[at].sets == each.sets }
  require is_unbroken(set, shown), comes_first(set, shown) or breaks_no_set(shown)
  require every track in drawn { are_bars_of(track.set, track.bars, columns) }
  require if columns.size > 0 { columns[0].x == 0 }
  claim if any track in drawn { track.bars.size > 1 } {
    every track in drawn {
      every bar in track.bars {
        if track.set == set { bar.first_column == 0 and bar.x == 0 }
      }
    }
  }

  prove every track in drawn {
    if is_unbroken(track.set, shown) { track.bars.size <= 1 }
  } by {
    if is_unbroken(track.set, shown) { unbroken_set_has_one_bar(track, shown, columns) }
  }
}

proof fn bars_cover_members<Item: Key + Owned>(
  drawn: [Track],
  columns: [Column<Item>],
  sets: [NamedSet<Item>],
) {
  require every track in drawn {
    0 <= track.set < sets.size and are_bars_of(track.set, track.bars, columns)
  }

  require every each in columns { is_combination(each.sets, each.items, sets) }
  claim every track in drawn {
    every at, column in columns {
      every item in column.items { covers(track.bars, at) == sets[track.set].items.has(item) }
    }
  }
}

proof fn tracks_are_for_shown_sets<Item: Key + Owned>(
  drawn: [Track],
  columns: [Column<Item>],
  sets: [NamedSet<Item>],
) {
  require every track in drawn {
    are_bars_of(track.set, track.bars, columns) and track.bars.size > 0
  }

  require every each in columns { is_combination(each.sets, each.items, sets) }
  require has_tracks_for(sets.size, drawn, columns)
  claim every number, set in sets {
    (every track in drawn { track.set != number })
      == every column in columns { are_disjoint(column.items, set.items) }
  }
}

proof fn tracks_are_for_sets_with_items<Item: Key + Owned>(
  drawn: [Track],
  columns: [Column<Item>],
  omitted: [Combination<Item>],
  sets: [NamedSet<Item>],
) {
  require every track in drawn {
    0 <= track.set < sets.size and not sets[track.set].items.is_empty()
  }

  require every each in omitted { is_combination(each.sets, each.items, sets) }
  require has_tracks_for(sets.size, drawn, columns)
  require every number, set in sets {
    if has_omitted_items(set, omitted) {
      any track in drawn { track.set == number }
    }
  }

  require every number, set in sets {
    set.items.is_empty()
      or (any each in columns { each.sets.has(number) })
      or any each in omitted { each.sets.has(number) }
  }

  claim every number, set in sets {
    (every track in drawn { track.set != number }) == set.items.is_empty()
  }
}

proof fn omitted_counts_are_shares<Item: Key + Owned>(
  counts: [SetCount],
  omitted: [Combination<Item>],
  sets: [NamedSet<Item>],
) {
  require counts.size == sets.size,
    every set, count in counts { count.omitted == items_in(set, omitted) }
  require every each in omitted { is_combination(each.sets, each.items, sets) }
  claim (omitted.sum(each => each.items.size) > 0) == not omitted.is_empty()
  claim every set, count in counts {
    0 <= count.omitted <= omitted.sum(each => each.items.size)
      and (count.omitted > 0) == has_omitted_items(sets[set], omitted)
  } by {
    prove every each in omitted {
      each.sets.has(set) == not are_disjoint(each.items, sets[set].items)
    }
  }
}

// The items of all the combinations that name the set.
spec fn members<Item: Key + Owned>(set: Int, all: [Combination<Item>]) -> [Item] {
  claim result.size == items_in(set, all)
  claim every item: Item {
    result.count_of(item)
      == all.sum(each => if each.sets.has(set) { each.items.count_of(item) } else { 0 })
  }

  last = all.last() else return []
  before = members(set, all[..all.size - 1])
  if last.sets.has(set) { before + last.items } else { before }
}

proof fn each_member_counts_once<Item: Key + Owned>(
  set: Int,
  all: [Combination<Item>],
  sets: [NamedSet<Item>],
) {
  require 0 <= set < sets.size, every each in all { is_combination(each.sets, each.items, sets) }
  require every item: Item {
    all.sum(each => each.items.count_of(item)) == Int(is_given(item, sets))
  }

  claim items_in(set, all) == SpecSet.of(sets[set].items).size()

  listed = members(set, all)
  prove every item: Item { listed.count_of(item) == Int(sets[set].items.has(item)) } by {
    prove every each in all {
      if each.items.has(item) { each.sets.has(set) == sets[set].items.has(item) }
    }
  }

  prove every at in 0..listed.size {
    every before in 0..at { listed[before] != listed[at] }
  } by {
    if listed[before] == listed[at] { count_of_repeated(listed, before, at) }
  }

  distinct = SpecSet.of(sets[set].items).keys()
  pigeonhole(listed, item => item, distinct)
  pigeonhole(distinct, item => item, listed)
}

proof fn counts_add_up<Item: Key + Owned>(
  counts: [SetCount],
  shown: [Combination<Item>],
  omitted: [Combination<Item>],
  sets: [NamedSet<Item>],
) {
  require counts.size == sets.size,
    every set, count in counts {
      count.shown == items_in(set, shown) and count.omitted == items_in(set, omitted)
    }

  require every each in shown + omitted { is_combination(each.sets, each.items, sets) }
  require every item: Item {
    (shown + omitted).sum(each => each.items.count_of(item)) == Int(is_given(item, sets))
  }

  claim every set, count in counts {
    count.shown + count.omitted == SpecSet.of(sets[set].items).size()
  } by {
    each_member_counts_once(set, shown + omitted, sets)
  }
}

proof fn columns_keep_counts<Item: Owned>(
  counts: [SetCount],
  shown: [Combination<Item>],
  columns: [Column<Item>],
) {
  require every set, count in counts { count.shown == items_in(set, shown) }
  require columns.size == shown.size,
    every at, each in shown {
      columns[at].sets == each.sets and identical(columns[at].items, each.items)
    }

  claim every set, count in counts {
    count.shown == columns.sum(each => if each.sets.has(set) { each.items.size } else { 0 })
  }
}

proof fn totals_add_up<Item: Owned>(
  shown: [Combination<Item>],
  omitted: [Combination<Item>],
  all: [Combination<Item>],
) {
  require is_permutation(shown + omitted, all)
  claim shown.map(each => each.items.size).sum() + omitted.sum(each => each.items.size)
    == all.sum(each => each.items.size)
}
