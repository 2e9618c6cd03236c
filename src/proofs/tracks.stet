// Why tracks stay clear of each other.

part of tracks

spec fn stays_within(track: Track, footprint: Footprint, label_gap: Int) -> Bool {
  footprint.left <= track.label.x
    and (every bar in track.bars { footprint.left <= bar.x })
    and is_clear_at(track, footprint.right, label_gap)
}

proof fn outer_bars_bound_the_rest<Item: Owned>(set: Int, bars: [Bar], columns: [Column<Item>]) {
  require run_left_to_right(columns), are_bars_of(set, bars, columns)

  spec last = bars[bars.size - 1]
  claim every bar in bars {
    bars[0].x <= bar.x and bar.x + bar.width <= last.x + last.width
  }
}

proof fn footprints_keep_label_gap(tracks: [Track], footprints: [Footprint], label_gap: Int) {
  require footprints.size == tracks.size
  require every at, track in tracks { stays_within(track, footprints[at], label_gap) }
  require every at, a in tracks {
    every other, b in tracks {
      if at != other and a.row == b.row { rows.can_share(footprints[at], footprints[other]) }
    }
  }

  claim keep_label_gap(tracks, label_gap)
}
