// Positions each set's bars, piece and label.

part proofs/tracks

import ../setbars { Bar, Column, Label, Name, Options, Piece, Problem, Track }
import ./rows { Footprint }
import ./rules {
  Rows, are_bars_of, are_disjoint, are_inside, has_row_for_each, has_tracks_for, have_same_span,
  is_clear_at, is_inside, is_label_for, is_label_placed, is_over_widest, is_past, keep_label_gap,
  lie_within, measure_rows, nothing_collides, run_left_to_right,
}
import ./runs { Run, runs_by_set }

pub data Stack { tracks: List<Track>, row_count: Int, height: Int }

// Returns a track for each set that's in some column or has a piece. For each set, `combinations`
// has the numbers of all the combinations that it's in, whether they're shown or not.
pub fn stack<Item: Owned>(
  names: [Name],
  combinations: [List<Size>],
  columns: [Column<Item>],
  pieces: [Piece?],
  width: Size,
  height: Size,
  options: Options,
) -> Stack fails Problem {
  proved require pieces.size == names.size
    and every piece in pieces { is_past(piece, columns, width) }
  claim if succeeds {
    every track in result.tracks {
      0 <= track.set < names.size and are_bars_of(track.set, track.bars, columns)
    }
  }

  claim if succeeds {
    every track in result.tracks {
      have_same_span(track.piece, pieces[track.set])
        and (track.bars.size > 0 or track.piece is not none)
    }
  }

  claim if succeeds { has_tracks_for(names.size, result.tracks, columns) }
  claim if succeeds {
    every set, piece in pieces {
      piece is none or any track in result.tracks { track.set == set }
    }
  }

  claim if succeeds {
    every track in result.tracks { is_label_for(track.label, names[track.set]) }
  }

  claim if succeeds {
    laid_out = measure_rows(result.tracks, result.row_count, options.row_gap)
    laid_out.are_filled_by(result.tracks)
      and laid_out.suit(height, options)
      and result.height == laid_out.height()
  }

  claim if succeeds and run_left_to_right(columns) {
    every at, a in result.tracks {
      every b in result.tracks[..at] {
        b.set < a.set
          and if a.row == b.row { are_disjoint(combinations[a.set], combinations[b.set]) }
      }
    }
  }

  claim if succeeds and run_left_to_right(columns) {
    keep_label_gap(result.tracks, options.label_gap)
  }

  claim if succeeds and run_left_to_right(columns) { nothing_collides(result.tracks) }
  claim if succeeds
      and run_left_to_right(columns)
      and lie_within(columns, width)
      and every track in result.tracks { track.label.width <= width } {
    are_inside(result.tracks, width, result.height)
  }

  claim if succeeds and run_left_to_right(columns) and lie_within(columns, width) {
    every track in result.tracks {
      is_label_placed(track.label.x, track.label.width, track.bars, track.piece, width)
    }
  }

  claim if has_row_for_each(height, names, options) { succeeds }

  // The height that's needed doesn't depend on the height that's given.
  spec least =
    plan(names, combinations, columns, pieces, width, options.label_gap).least_height(options)
  claim succeeds == (least <= height)
  claim if fails {
    if least <= 1 << 56 { fails :too_short(asked) and asked == least } else { fails :too_tall }
  }

  Plan { drafts, footprints, row_of, row_count, label_height } =
    take plan(names, combinations, columns, pieces, width, options.label_gap)
  prove row_count <= drafts.size <= names.size

  grid = fit_rows(row_count, label_height, height, options)
  tracks =
    List.filled_by(drafts.size, at => finish(drafts[at], names[drafts[at].set], row_of[at], grid))
  spec planned = Rows {
    count: row_count,
    label_height,
    bar_height: grid.bar_height,
    gap: options.row_gap,
  }

  prove every at, track in tracks {
    track.row == row_of[at] and track.label.height == names[drafts[at].set].height
  }

  prove every track in tracks {
    have_same_span(track.piece, pieces[track.set])
      and (track.bars.size > 0 or track.piece is not none)
  }

  prove (row_count == 0) == (tracks.size == 0)
  prove planned.are_filled_by(tracks)
  prove every at, track in tracks {
    if run_left_to_right(columns) { stays_within(track, footprints[at], options.label_gap) }
  } by {
    footprint_holds_track(drafts[at], track, footprints[at], columns, width, options.label_gap)
  }

  prove every at, track in tracks {
    track.set == drafts[at].set and are_bars_of(track.set, track.bars, columns)
  }

  prove every at, a in tracks {
    every before in 0..at {
      b = tracks[before]
      b.set < a.set
        and if run_left_to_right(columns) and a.row == b.row {
          are_disjoint(combinations[a.set], combinations[b.set])
        }
    }
  }

  prove if run_left_to_right(columns) { nothing_collides(tracks) } by {
    rows_keep_tracks_apart(tracks, planned, columns, width, options.label_gap)
  }

  prove every at, track in tracks {
    if run_left_to_right(columns) and lie_within(columns, width) and track.label.width <= width {
      is_inside(track, width, grid.height)
    }
  } by {
    rows_are_in_order(planned, 0, track.row)
    rows_are_in_order(planned, track.row, row_count)
    prove track.label.x == drafts[at].label_x
  }

  prove every at, track in tracks {
    if run_left_to_right(columns) and lie_within(columns, width) {
      is_label_placed(track.label.x, track.label.width, track.bars, track.piece, width)
    }
  } by {
    if track.bars.size > 0 { finishing_keeps_label_over_bar(drafts[at], track) }
  }

  Stack { tracks, row_count, height: grid.height }
}

// All that can be settled without knowing the height.
type Plan {
  drafts: List<Draft>,
  footprints: List<Footprint>,
  row_of: List<Int>,
  row_count: Int,
  label_height: Size,
}

fn plan<Item: Owned>(
  names: [Name],
  combinations: [List<Size>],
  columns: [Column<Item>],
  pieces: [Piece?],
  width: Size,
  label_gap: Size,
) -> Plan {
  proved require pieces.size == names.size

  drafts = drafts_for(names, columns, pieces, width)
  footprints =
    drafts.map(draft => footprint(draft, names[draft.set], combinations[draft.set], label_gap))
  row_of = rows.pack(footprints)
  row_count = if row_of.max() is some(last) { last + 1 } else { 0 }
  label_height = drafts.map(draft => names[draft.set].height).max() else 0
  Plan { drafts, footprints, row_of, row_count, label_height }
}

// The height of the rows when their bars are at their thinnest.
spec fn Plan.least_height(self, options: Options) -> Int {
  Rows {
    count: @row_count,
    label_height: @label_height,
    bar_height: options.min_bar_height,
    gap: options.row_gap,
  }.height()
}

// A track that doesn't have a row yet, so its bars and its piece have no y and no height.
type Draft { set: Int, bars: List<Bar>, piece: Piece?, label_x: Int }

fn drafts_for<Item: Owned>(
  names: [Name],
  columns: [Column<Item>],
  pieces: [Piece?],
  width: Size,
) -> List<Draft> {
  proved require pieces.size == names.size
  claim every draft in result {
    0 <= draft.set < names.size and are_bars_of(draft.set, draft.bars, columns)
  }

  claim result.size <= names.size
  claim every draft in result { draft.piece == pieces[draft.set] }
  claim every set in 0..names.size {
    pieces[set] is none or any draft in result { draft.set == set }
  }

  claim every draft in result { draft.has_label_in(names[draft.set], width) }
  claim if run_left_to_right(columns) and lie_within(columns, width) {
    every draft in result {
      if draft.bars.size > 0 {
        is_over_widest(draft.label_x, names[draft.set].width, draft.bars)
      }
    }
  }

  claim every set in 0..names.size {
    every column in columns {
      if column.sets.has(set) {
        any draft in result { draft.set == set }
      }
    }
  }

  claim every at, draft in result {
    every before in 0..at { result[before].set < draft.set }
  }

  runs = runs_by_set(columns.map(column => column.sets[..]), names.size)
  var drafts = List<Draft>()
  for set, name in names {
    bars = runs[set].map(run => bar_over(run, columns))
    if not bars.is_empty() {
      drafts.push(Draft { set, label_x: label_x(bars, name, width), bars, piece: pieces[set] })
    } else if pieces[set] is some(piece) {
      drafts.push(Draft { set, label_x: min(piece.x, width - name.width), bars, piece })
    }
  }

  drafts
}

fn bar_over<Item: Owned>(run: Run, columns: [Column<Item>]) -> Bar {
  x = columns[run.first].x
  width = columns[run.last].x + columns[run.last].width - x
  Bar { first_column: run.first, last_column: run.last, x, y: 0, width, height: 0 }
}

// A label starts where the set's widest bar does. It slides left if that keeps it within the set's
// own stretch of the row, and further if it would stick out of the chart.
fn label_x(bars: [Bar], name: Name, chart_width: Size) -> Int {
  claim if are_in_order_within(bars, chart_width) { is_over_widest(result, name.width, bars) }

  widest = bars.min_by(bar => -bar.width) else panic("a set without bars has no label")
  last = bars[bars.size - 1]
  within_set = max(bars[0].x, min(widest.x, last.x + last.width - name.width))
  min(within_set, chart_width - name.width)
}

// A set claims its row from end to end, including the gaps between its bars and before its piece,
// so nothing interleaves.
fn footprint(draft: Draft, name: Name, combinations: [Size], label_gap: Size) -> Footprint {
  from combinations

  var left = draft.label_x, right = draft.label_x + name.width + label_gap
  if draft.bars.first() is some(first) { left = min(left, first.x) }
  if draft.bars.last() is some(last) { right = max(right, last.x + last.width) }
  if draft.piece is some(piece) { right = max(right, piece.x + piece.width) }
  Footprint { left, right, combinations }
}

// Each row is a strip of labels above a strip of bars.
type Grid { label_height: Int, bar_height: Int, row_gap: Int, height: Int }

// Makes the bars as thick as the height allows.
fn fit_rows(count: Int, label_height: Size, height: Size, options: Options) -> Grid fails Problem {
  proved require count >= 0
  spec least =
    Rows { count, label_height, bar_height: options.min_bar_height, gap: options.row_gap }.height()
  claim succeeds == (least <= height)
  claim if fails {
    if least <= 1 << 56 { fails :too_short(asked) and asked == least } else { fails :too_tall }
  }

  claim if succeeds {
    fitted = Rows { count, label_height, bar_height: result.bar_height, gap: options.row_gap }
    fitted.suit(height, options)
      and result.height == fitted.height()
      and result.label_height == label_height
      and if count == 0 { result.bar_height == 0 } else { result.row_gap == options.row_gap }
  }

  if count == 0 {
    return Grid { label_height, bar_height: 0, row_gap: 0, height: 0 }
  }

  least_pitch = label_height + options.min_bar_height + options.row_gap
  needed = Size.of(i128(count) * least_pitch - options.row_gap) else fail :too_tall
  if height < needed { fail :too_short(needed) }

  growth = min((height - needed) / count, options.max_bar_height - options.min_bar_height)
  Grid {
    label_height,
    bar_height: options.min_bar_height + growth,
    row_gap: options.row_gap,
    height: needed + count * growth,
  }
}

fn finish(draft: Draft, name: Name, row: Int, grid: Grid) -> Track {
  y = row * (grid.label_height + grid.bar_height + grid.row_gap) + grid.label_height
  Track {
    set: draft.set,
    row,
    label: Label {
      text: name.text,
      x: draft.label_x,
      y: y - name.height,
      width: name.width,
      height: name.height,
    },
    bars: draft.bars.map(bar => Bar { ..bar, y, height: grid.bar_height }),
    piece: draft.piece.map(piece => Piece { ..piece, y, height: grid.bar_height }),
  }
}
