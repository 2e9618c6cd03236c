// The heights of the rows, and how sets share one.

part of rules

// Each row is a strip for labels, and under it a strip for bars.
pub spec data Rows { count: Int, label_height: Int, bar_height: Int, gap: Int }

pub spec fn measure_rows(tracks: [Track], count: Int, gap: Int) -> Rows {
  Rows { count, label_height: tallest_label(tracks), bar_height: bar_height(tracks), gap }
}

pub spec fn tallest_label(tracks: [Track]) -> Int {
  claim every track in tracks { track.label.height <= result }
  claim result >= 0 and (result == 0 or any track in tracks { track.label.height == result })

  last = tracks.last() else return 0
  max(tallest_label(tracks[..tracks.size - 1]), last.label.height)
}

// The height of the first bar or piece, which all the others share.
pub spec fn bar_height(tracks: [Track]) -> Int {
  first = tracks.first() else return 0
  if first.bars.size > 0 { first.bars[0].height } else { first.piece?.height else 0 }
}

pub spec fn Rows.top(self, row: Int) -> Int { row * (@label_height + @bar_height + @gap) }

pub spec fn Rows.height(self) -> Int {
  if @count == 0 { 0 } else { @top(@count) - @gap }
}

// The track's bars and piece are in its row's strip for bars, and its label stands on that strip.
pub spec fn Rows.holds(self, track: Track) -> Bool {
  y = @top(track.row) + @label_height
  0 <= track.row < @count
    and track.label.y + track.label.height == y
    and (every bar in track.bars { bar.y == y and bar.height == @bar_height })
    and if track.piece is some(piece) { piece.y == y and piece.height == @bar_height }
}

// The rows hold all the tracks, and none of them is empty.
pub spec fn Rows.are_filled_by(self, tracks: [Track]) -> Bool {
  @count >= 0 and (every track in tracks { @holds(track) }) and every row in 0..@count {
    any track in tracks { track.row == row }
  }
}

// The rows fit in the height, and their bars are as thick as that and the caller's limits allow.
pub spec fn Rows.suit(self, height: Int, options: Options) -> Bool {
  @height() <= height
    and if @count > 0 {
      options.min_bar_height <= @bar_height <= options.max_bar_height
        and (@bar_height == options.max_bar_height or @height() + @count > height)
    }
}

// Sets that share a row never interleave, and the caller's gap follows each label.
pub spec fn keep_label_gap(tracks: [Track], label_gap: Int) -> Bool {
  every at, a in tracks {
    every other, b in tracks {
      if at != other and a.row == b.row {
        ends_before(a, b, label_gap) or ends_before(b, a, label_gap)
      }
    }
  }
}

// All of one track ends before any of the other starts, and its label ends a gap before that.
pub spec fn ends_before(a: Track, b: Track, label_gap: Int) -> Bool {
  is_clear_at(a, b.label.x, label_gap)
    and (every bar in b.bars { is_clear_at(a, bar.x, label_gap) })
    and if b.piece is some(piece) { is_clear_at(a, piece.x, label_gap) }
}

pub spec fn is_clear_at(track: Track, x: Int, label_gap: Int) -> Bool {
  track.label.x + track.label.width + label_gap <= x
    and (every bar in track.bars { bar.x + bar.width <= x })
    and if track.piece is some(piece) { piece.x + piece.width <= x }
}
