// The longer steps in the proof of `layout`.

part of setbars

proof fn sets_meet_in_combinations<Item: Key + Owned>(
  sets: [NamedSet<Item>],
  all: [Combination<Item>],
  by_set: [List<Size>],
) {
  require by_set.size == sets.size,
    every each in all { is_combination(each.sets, each.items, sets) }
  require every set in sets {
    every item in set.items {
      any each in all { each.items.has(item) }
    }
  }

  require every at, each in all {
    every set in 0..sets.size {
      if each.sets.has(set) { by_set[set].has(at) }
    }
  }

  claim every a in 0..sets.size {
    every b in 0..sets.size {
      if are_disjoint(by_set[a], by_set[b]) { are_disjoint(sets[a].items, sets[b].items) }
    }
  }
}

proof fn drawn_set_has_items<Item: Key + Owned>(
  track: Track,
  columns: [Column<Item>],
  sets: [NamedSet<Item>],
) {
  require 0 <= track.set < sets.size, are_bars_of(track.set, track.bars, columns)
  require every each in columns { is_combination(each.sets, each.items, sets) }
  claim not sets[track.set].items.is_empty()

  at = track.bars[0].first_column
  prove covers(track.bars, at) and columns[at].sets.has(track.set)
}

proof fn bars_cover_members<Item: Key + Owned>(
  drawn: [Track],
  columns: [Column<Item>],
  sets: [NamedSet<Item>],
) {
  require every track in drawn {
    0 <= track.set < sets.size and are_bars_of(track.set, track.bars, columns)
  }

  require every each in columns { is_combination(each.sets, each.items, sets) }
  claim every track in drawn {
    every at, column in columns {
      every item in column.items { covers(track.bars, at) == sets[track.set].items.has(item) }
    }
  }
}

proof fn tracks_are_for_shown_sets<Item: Key + Owned>(
  drawn: [Track],
  columns: [Column<Item>],
  sets: [NamedSet<Item>],
) {
  require every track in drawn { are_bars_of(track.set, track.bars, columns) }
  require every each in columns { is_combination(each.sets, each.items, sets) }
  require has_tracks_for(sets.size, drawn, columns)
  claim every number, set in sets {
    (every track in drawn { track.set != number })
      == every column in columns { are_disjoint(column.items, set.items) }
  }
}
