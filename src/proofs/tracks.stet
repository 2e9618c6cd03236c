// Why tracks stay clear of each other.

part of tracks

spec fn stays_within(track: Track, footprint: Footprint, label_gap: Int) -> Bool {
  footprint.left <= track.label.x
    and (every bar in track.bars { footprint.left <= bar.x })
    and (if track.piece is some(piece) { footprint.left <= piece.x })
    and is_clear_at(track, footprint.right, label_gap)
}

proof fn footprint_holds_track<Item: Owned>(
  draft: Draft,
  track: Track,
  footprint: Footprint,
  columns: [Column<Item>],
  width: Int,
  label_gap: Int,
) {
  require run_left_to_right(columns), are_bars_of(draft.set, draft.bars, columns)
  require is_past(track.piece, columns, width), track.bars.size == draft.bars.size
  require every at, bar in draft.bars {
    track.bars[at].x == bar.x and track.bars[at].width == bar.width
  }

  require footprint.left <= track.label.x,
    track.label.x + track.label.width + label_gap <= footprint.right
  require if draft.bars.last() is some(last) {
    footprint.left <= draft.bars[0].x and last.x + last.width <= footprint.right
  }

  require if track.piece is some(piece) {
    (draft.bars.size > 0 or track.label.x <= piece.x) and piece.x + piece.width <= footprint.right
  }

  claim stays_within(track, footprint, label_gap)
}

spec fn are_in_order_within(bars: [Bar], width: Int) -> Bool {
  every bar in bars {
    last = bars[bars.size - 1]
    bars[0].x <= bar.x < min(last.x + last.width, width)
  }
}

proof fn finishing_keeps_label_over_bar(draft: Draft, track: Track) {
  require track.label.x == draft.label_x, track.bars.size == draft.bars.size
  require every at, bar in draft.bars {
    track.bars[at].x == bar.x and track.bars[at].width == bar.width
  }

  require is_over_widest(draft.label_x, track.label.width, draft.bars)
  claim is_over_widest(track.label.x, track.label.width, track.bars)
}

// The label only sticks out on the left if the set's bars or its piece do, or if it's wider than
// the chart.
spec fn Draft.has_label_in(self, name: Name, width: Int) -> Bool {
  if @bars.size > 0 {
    min(@bars[0].x, width - name.width) <= @label_x <= width - name.width
  } else {
    @piece is some(piece) and @label_x == min(piece.x, width - name.width)
  }
}

proof fn rows_are_in_order(laid_out: Rows, upper: Int, lower: Int) {
  require laid_out.label_height >= 0, laid_out.bar_height >= 0, laid_out.gap >= 0

  spec pitch = laid_out.label_height + laid_out.bar_height + laid_out.gap
  claim if upper < lower { laid_out.top(upper) + pitch <= laid_out.top(lower) }
}

proof fn rows_keep_tracks_apart<Item: Owned>(
  tracks: [Track],
  laid_out: Rows,
  columns: [Column<Item>],
  width: Int,
  label_gap: Int,
) {
  require laid_out.label_height >= 0, laid_out.bar_height >= 0, laid_out.gap >= 0, label_gap >= 0
  require every track in tracks {
    laid_out.holds(track) and track.label.height <= laid_out.label_height
  }

  require every track in tracks {
    is_past(track.piece, columns, width) and are_bars_of(track.set, track.bars, columns)
  }

  require keep_label_gap(tracks, label_gap)
  claim nothing_collides(tracks)
}
