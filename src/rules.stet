// The terms in which the package's claims are written. None of this is compiled.

import ../setbars { Band, Bar, Column, Combination, Label, Name, NamedSet, Options, Piece, Track }

pub spec fn distinct_items<Item: Key + Owned>(sets: [NamedSet<Item>]) -> SpecSet<Item> {
  SpecSet.of(sets.flat_map(set => set.items))
}

// `owners` lists some of the sets, and `items` has all that's in just those sets, and nothing else.
pub spec fn is_combination<Item: Key + Owned>(
  owners: [Int],
  items: [Item],
  sets: [NamedSet<Item>],
) -> Bool {
  opaque

  owners.size > 0
    and are_set_numbers(owners, sets.size)
    and items.size > 0
    and (every item in items { is_in_just(item, owners, sets) })
    and every item: Item {
      if is_in_just(item, owners, sets) { items.has(item) }
    }
}

pub spec fn is_in_just<Item: Key + Owned>(
  item: Item,
  owners: [Int],
  sets: [NamedSet<Item>],
) -> Bool {
  every at, set in sets { owners.has(at) == set.items.has(item) }
}

// Each is the position of a set, and they're in ascending order with no repeats.
pub spec fn are_set_numbers(numbers: [Int], set_count: Int) -> Bool {
  every at, number in numbers {
    0 <= number < set_count and every before in 0..at { numbers[before] < number }
  }
}

pub spec fn is_given<Item: Key + Owned>(item: Item, sets: [NamedSet<Item>]) -> Bool {
  any set in sets { set.items.has(item) }
}

// How many items of these combinations are in the set.
pub spec fn items_in<Item: Owned>(set: Int, all: [Combination<Item>]) -> Int {
  all.sum(each => if each.sets.has(set) { each.items.size } else { 0 })
}

pub spec fn has_omitted_items<Item: Key + Owned>(
  set: NamedSet<Item>,
  omitted: [Combination<Item>],
) -> Bool {
  any each in omitted { not are_disjoint(each.items, set.items) }
}

pub spec fn combinations_in<Item: Owned>(columns: [Column<Item>]) -> [Combination<Item>] {
  columns.map(column => Combination { sets: column.sets, items: column.items })
}

pub spec fn covers(bars: [Bar], column: Int) -> Bool {
  any bar in bars { bar.first_column <= column <= bar.last_column }
}

// Each column has some width, and starts after all the earlier ones end.
pub spec fn run_left_to_right<Item: Owned>(columns: [Column<Item>]) -> Bool {
  every at, column in columns {
    column.width > 0
      and every before in 0..at { columns[before].x + columns[before].width <= column.x }
  }
}

// A column or the band, which take room in the same way.
pub spec data Strip { count: Int, x: Int, width: Int, is_widened: Bool }

pub spec fn strips_of<Item: Owned>(columns: [Column<Item>], band: Band?) -> [Strip] {
  shown = columns.map(each => {
    Strip { count: each.items.size, x: each.x, width: each.width, is_widened: each.is_widened }
  })

  rest = band else return shown
  shown + [Strip { count: rest.count, x: rest.x, width: rest.width, is_widened: rest.is_widened }]
}

pub spec fn fill_width(strips: [Strip], width: Int, min_width: Int, gap: Int) -> Bool {
  every at, strip in strips {
    strip.width >= min_width
      and strip.x == (if at == 0 { 0 } else { strips[at - 1].x + strips[at - 1].width + gap })
      and if at == strips.size - 1 { strip.x + strip.width == width }
  }
}

// The band runs from somewhere after the columns to the chart's right edge.
pub spec fn is_at_right_edge<Item: Owned>(band: Band, columns: [Column<Item>], width: Int) -> Bool {
  0 <= band.x < band.x + band.width == width and lie_within(columns, band.x)
}

pub spec fn lie_within<Item: Owned>(columns: [Column<Item>], width: Int) -> Bool {
  every column in columns { 0 <= column.x and column.x + column.width <= width }
}

// The bar runs from the left edge of its first column to the right edge of its last.
pub spec fn is_aligned<Item: Owned>(bar: Bar, columns: [Column<Item>]) -> Bool {
  0 <= bar.first_column <= bar.last_column < columns.size
    and bar.x == columns[bar.first_column].x
    and bar.x + bar.width == columns[bar.last_column].x + columns[bar.last_column].width
}

// The bars cover just the columns that name the set, and there's a column between any two of them.
pub spec fn are_bars_of<Item: Owned>(set: Int, bars: [Bar], columns: [Column<Item>]) -> Bool {
  (every bar in bars { is_aligned(bar, columns) })
    and (every at, column in columns { covers(bars, at) == column.sets.has(set) })
    and every at, bar in bars {
      every before in 0..at { bars[before].last_column + 1 < bar.first_column }
    }
}

// A set with so many omitted items has a piece just when there's a band, and it's that set's share.
pub spec fn is_share_of(piece: Piece?, band: Band?, omitted: Int) -> Bool {
  if band is some(rest) and omitted > 0 {
    piece is some(own)
      and own.x == rest.x
      and rest.count > 0
      and own.width == max(1, rest.width * omitted / rest.count)
  } else {
    piece is none
  }
}

// The piece has some width, and lies between the columns and the chart's right edge.
pub spec fn is_past<Item: Owned>(piece: Piece?, columns: [Column<Item>], width: Int) -> Bool {
  if piece is some(own) {
    0 <= own.x < own.x + own.width <= width and lie_within(columns, own.x)
  }
}

// The two are the same from left to right, or are both missing.
pub spec fn have_same_span(a: Piece?, b: Piece?) -> Bool { a?.x == b?.x and a?.width == b?.width }

// Each set that a column names has a track.
pub spec fn has_tracks_for<Item: Owned>(
  set_count: Int,
  tracks: [Track],
  columns: [Column<Item>],
) -> Bool {
  every set in 0..set_count {
    every column in columns {
      if column.sets.has(set) {
        any track in tracks { track.set == set }
      }
    }
  }
}

// Every column between two of the set's is the set's too.
pub spec fn is_unbroken<Item: Owned>(set: Int, columns: [Combination<Item>]) -> Bool {
  every first in 0..columns.size {
    every last in first..columns.size {
      every at in first..last {
        if columns[first].sets.has(set) and columns[last].sets.has(set) {
          columns[at].sets.has(set)
        }
      }
    }
  }
}

pub spec fn breaks_no_set<Item: Owned>(columns: [Combination<Item>]) -> Bool {
  every set: Int { is_unbroken(set, columns) }
}

// All of the set's columns come before all the others.
pub spec fn comes_first<Item: Owned>(set: Int, columns: [Combination<Item>]) -> Bool {
  every at, column in columns {
    every before in 0..at {
      if column.sets.has(set) { columns[before].sets.has(set) }
    }
  }
}

pub proof fn unbroken_set_has_one_bar<Item: Owned>(
  track: Track,
  shown: [Combination<Item>],
  columns: [Column<Item>],
) {
  require columns.size == shown.size, every at, each in shown { columns[at].sets == each.sets }
  require is_unbroken(track.set, shown), are_bars_of(track.set, track.bars, columns)
  claim track.bars.size <= 1

  // With two bars, the column after the first would be between two of the set's.
  if track.bars.size > 1 {
    gap = track.bars[0].last_column + 1
    next = track.bars[1].first_column
    prove covers(track.bars, gap - 1) and covers(track.bars, next) and not covers(track.bars, gap)
    prove shown[gap - 1].sets.has(track.set)
      and shown[next].sets.has(track.set)
      and not shown[gap].sets.has(track.set)
  }
}

pub spec fn tallest_label(tracks: [Track]) -> Int {
  claim every track in tracks { track.label.height <= result }
  claim result >= 0 and (result == 0 or any track in tracks { track.label.height == result })

  last = tracks.last() else return 0
  max(tallest_label(tracks[..tracks.size - 1]), last.label.height)
}

// The height of the first bar or piece, which all the others share.
pub spec fn bar_height(tracks: [Track]) -> Int {
  first = tracks.first() else return 0
  if first.bars.size > 0 { first.bars[0].height } else { first.piece?.height else 0 }
}

// Each row is a strip for labels, and under it a strip for bars.
pub spec data Rows { count: Int, label_height: Int, bar_height: Int, gap: Int }

pub spec fn measure_rows(tracks: [Track], count: Int, gap: Int) -> Rows {
  Rows { count, label_height: tallest_label(tracks), bar_height: bar_height(tracks), gap }
}

pub spec fn Rows.top(self, row: Int) -> Int { row * (@label_height + @bar_height + @gap) }

pub spec fn Rows.height(self) -> Int {
  if @count == 0 { 0 } else { @top(@count) - @gap }
}

// The track's bars and piece are in its row's strip for bars, and its label stands on that strip.
pub spec fn Rows.holds(self, track: Track) -> Bool {
  y = @top(track.row) + @label_height
  0 <= track.row < @count
    and track.label.y + track.label.height == y
    and (every bar in track.bars { bar.y == y and bar.height == @bar_height })
    and if track.piece is some(piece) { piece.y == y and piece.height == @bar_height }
}

// The rows hold all the tracks, and none of them is empty.
pub spec fn Rows.are_filled_by(self, tracks: [Track]) -> Bool {
  @count >= 0 and (every track in tracks { @holds(track) }) and every row in 0..@count {
    any track in tracks { track.row == row }
  }
}

// The rows fit in the height, and their bars are as thick as that and the caller's limits allow.
pub spec fn Rows.suit(self, height: Int, options: Options) -> Bool {
  @height() <= height
    and if @count > 0 {
      options.min_bar_height <= @bar_height <= options.max_bar_height
        and (@bar_height == options.max_bar_height or @height() + @count > height)
    }
}

pub spec fn is_label_for(label: Label, name: Name) -> Bool {
  label.text == name.text and label.width == name.width and label.height == name.height
}

// One of the widest bars starts under the box that begins at `x`.
pub spec fn is_over_widest(x: Int, width: Int, bars: [Bar]) -> Bool {
  opaque

  any bar in bars {
    x <= bar.x < x + max(width, 1) and every other in bars { other.width <= bar.width }
  }
}

// A label is over its set's widest bar. With no bar it starts where the piece does, unless it would
// stick out of the chart.
pub spec fn is_label_placed(
  x: Int,
  width: Int,
  bars: [Bar],
  piece: Piece?,
  chart_width: Int,
) -> Bool {
  if bars.size > 0 {
    is_over_widest(x, width, bars)
  } else {
    piece is some(own) and x == min(own.x, chart_width - width)
  }
}

// All of one track ends before any of the other starts, and its label ends a gap before that.
pub spec fn ends_before(a: Track, b: Track, label_gap: Int) -> Bool {
  is_clear_at(a, b.label.x, label_gap)
    and (every bar in b.bars { is_clear_at(a, bar.x, label_gap) })
    and if b.piece is some(piece) { is_clear_at(a, piece.x, label_gap) }
}

pub spec fn is_clear_at(track: Track, x: Int, label_gap: Int) -> Bool {
  track.label.x + track.label.width + label_gap <= x
    and (every bar in track.bars { bar.x + bar.width <= x })
    and if track.piece is some(piece) { piece.x + piece.width <= x }
}

// Sets that share a row never interleave, and the caller's gap follows each label.
pub spec fn keep_label_gap(tracks: [Track], label_gap: Int) -> Bool {
  every at, a in tracks {
    every other, b in tracks {
      if at != other and a.row == b.row {
        ends_before(a, b, label_gap) or ends_before(b, a, label_gap)
      }
    }
  }
}

pub spec data Area { left: Int, top: Int, right: Int, bottom: Int }

pub spec fn label_area(label: Label) -> Area {
  Area { left: label.x, top: label.y, right: label.x + label.width, bottom: label.y + label.height }
}

pub spec fn bar_area(bar: Bar) -> Area {
  Area { left: bar.x, top: bar.y, right: bar.x + bar.width, bottom: bar.y + bar.height }
}

pub spec fn piece_area(piece: Piece) -> Area {
  Area { left: piece.x, top: piece.y, right: piece.x + piece.width, bottom: piece.y + piece.height }
}

pub spec fn Area.is_inside(self, width: Int, height: Int) -> Bool {
  0 <= @left <= @right <= width and 0 <= @top <= @bottom <= height
}

pub spec fn Area.misses(self, other: Area) -> Bool {
  @right <= other.left or other.right <= @left or @bottom <= other.top or other.bottom <= @top
}

pub spec fn is_inside(track: Track, width: Int, height: Int) -> Bool {
  label_area(track.label).is_inside(width, height)
    and (every bar in track.bars { bar_area(bar).is_inside(width, height) })
    and if track.piece is some(piece) { piece_area(piece).is_inside(width, height) }
}

pub spec fn are_inside(tracks: [Track], width: Int, height: Int) -> Bool {
  every track in tracks { is_inside(track, width, height) }
}

// The area runs into none of the track's bars.
pub spec fn Area.misses_bars_of(self, track: Track) -> Bool {
  every bar in track.bars { @misses(bar_area(bar)) }
}

// The area runs into nothing that's drawn for the track.
pub spec fn Area.misses_all_of(self, track: Track) -> Bool {
  @misses(label_area(track.label))
    and @misses_bars_of(track)
    and if track.piece is some(piece) { @misses(piece_area(piece)) }
}

// A set's label, bars and piece keep clear of each other. `are_bars_of` keeps its bars apart.
pub spec fn is_clear_of_itself(track: Track) -> Bool {
  label_area(track.label).misses_bars_of(track)
    and if track.piece is some(piece) {
      piece_area(piece).misses(label_area(track.label)) and piece_area(piece).misses_bars_of(track)
    }
}

// Nothing that's drawn for one set runs into anything that's drawn for the other.
pub spec fn are_clear_of_each_other(a: Track, b: Track) -> Bool {
  label_area(a.label).misses_all_of(b)
    and (every bar in a.bars { bar_area(bar).misses_all_of(b) })
    and if a.piece is some(piece) { piece_area(piece).misses_all_of(b) }
}

// No label, bar or piece is drawn over another.
pub spec fn nothing_collides(tracks: [Track]) -> Bool {
  every at, a in tracks {
    is_clear_of_itself(a) and every other, b in tracks {
      if at != other { are_clear_of_each_other(a, b) }
    }
  }
}

pub spec fn are_disjoint<T: Key>(a: [T], b: [T]) -> Bool {
  every item in a { not b.has(item) }
}

pub spec fn is_largest_first<Item: Owned>(combinations: [Combination<Item>]) -> Bool {
  every at, each in combinations {
    every before in 0..at { combinations[before].items.size >= each.items.size }
  }
}

pub spec fn has_focus(owners: [Int], focus: Int?) -> Bool { focus is some(set) and owners.has(set) }

// What decides how many columns fit. A pitch is a column's width plus one gap, and the room is the
// chart's width plus one gap. `total` counts all the items, whether they're shown or not.
pub spec data Budget { room: Int, min_pitch: Int, keep_scale: Bool, show_rest: Bool, total: Int }

pub spec fn budget_for(width: Int, options: Options, total: Int) -> Budget {
  Budget {
    room: width + options.column_gap,
    min_pitch: options.min_column_width + options.column_gap,
    keep_scale: options.keep_scale,
    show_rest: options.show_rest,
    total,
  }
}

// The least pitch for a column of so many items. This and `limit` are multiplied by twice the
// total, so that half of a share is a whole number.
pub spec fn Budget.need(self, count: Int) -> Int {
  opaque

  max(2 * @total * @min_pitch, if @keep_scale { count * @room } else { 0 })
}

pub spec fn Budget.limit(self) -> Int { 2 * @total * @room }

pub spec fn Budget.fits(self, counts: [Int]) -> Bool {
  counts.sum(count => @need(count)) <= @limit()
}

// So many columns would take all the room at the least pitch, or with `keep_scale` half of it.
pub spec fn Budget.is_crowded_by(self, column_count: Int) -> Bool {
  column_count * @min_pitch * (if @keep_scale { 2 } else { 1 }) > @room
}

// How many items the band has once these are shown, or 0 if there's no band.
pub spec fn Budget.rest_after(self, shown: [Int]) -> Int {
  if @show_rest { @total - shown.sum() } else { 0 }
}

// The shown counts fit, and so does the band that would remain.
pub spec fn Budget.holds(self, shown: [Int]) -> Bool {
  rest = @rest_after(shown)
  shown.sum(count => @need(count)) + (if rest > 0 { @need(rest) } else { 0 }) <= @limit()
}

// The counts don't fit. The last part doesn't rely on `need`, so that a mistake there can't excuse
// showing just a few columns.
pub spec fn Budget.is_exceeded_by(self, counts: [Int]) -> Bool {
  not @holds(counts) and @is_crowded_by(counts.size + Int(@rest_after(counts) > 0))
}

// The shown counts fit, and the next one would break one of the caller's limits or wouldn't fit.
pub spec fn Budget.is_spent(self, shown: [Int], next: Int?, options: Options) -> Bool {
  @holds(shown)
    and if next is some(count) {
      options.max_columns == shown.size
        or count < options.min_count
        or @is_exceeded_by(shown + [count])
    }
}

// The pitch is at least half of the column's true share of the room, rounded down.
pub spec fn Budget.has_half_share(self, pitch: Int, count: Int) -> Bool {
  count * @room < 2 * @total * (pitch + 1)
}

// The first column has no more pitch for each item than the other, give or take a unit of each.
pub spec fn is_within_scale(pitch: Int, count: Int, other_pitch: Int, other_count: Int) -> Bool {
  (pitch - 1) * other_count < (other_pitch + 1) * count
}

pub spec fn are_to_scale(strips: [Strip], min_width: Int, gap: Int) -> Bool {
  every strip in strips {
    if strip.is_widened {
      strip.width == min_width
    } else {
      every other in strips {
        is_within_scale(strip.width + gap, strip.count, other.width + gap, other.count)
      }
    }
  }
}

pub spec fn is_valid_focus(focus: Int?, set_count: Int) -> Bool {
  if focus is some(set) { 0 <= set < set_count }
}

// There's room for one column, or two and a gap if the rest is shown, and for the name of each set
// that has items.
pub spec fn is_wide_enough<Item: Owned>(
  width: Int,
  sets: [NamedSet<Item>],
  options: Options,
) -> Bool {
  width >= options.min_column_width
    and (if options.show_rest { width >= 2 * options.min_column_width + options.column_gap })
    and every set in sets { set.items.is_empty() or set.name.width <= width }
}

// There's room for as many rows as there are names, whichever name sets their height.
pub spec fn has_row_for_each(height: Int, names: [Name], options: Options) -> Bool {
  every name in names {
    names.size * (name.height + options.min_bar_height + options.row_gap) - options.row_gap
      <= height
  }
}
