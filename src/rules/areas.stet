// That what's drawn is inside the chart, and doesn't overlap.

part of rules

pub spec data Area { left: Int, top: Int, right: Int, bottom: Int }

pub spec fn label_area(label: Label) -> Area {
  Area { left: label.x, top: label.y, right: label.x + label.width, bottom: label.y + label.height }
}

pub spec fn bar_area(bar: Bar) -> Area {
  Area { left: bar.x, top: bar.y, right: bar.x + bar.width, bottom: bar.y + bar.height }
}

pub spec fn piece_area(piece: Piece) -> Area {
  Area { left: piece.x, top: piece.y, right: piece.x + piece.width, bottom: piece.y + piece.height }
}

pub spec fn Area.is_inside(self, width: Int, height: Int) -> Bool {
  0 <= @left <= @right <= width and 0 <= @top <= @bottom <= height
}

pub spec fn is_inside(track: Track, width: Int, height: Int) -> Bool {
  label_area(track.label).is_inside(width, height)
    and (every bar in track.bars { bar_area(bar).is_inside(width, height) })
    and if track.piece is some(piece) { piece_area(piece).is_inside(width, height) }
}

pub spec fn are_inside(tracks: [Track], width: Int, height: Int) -> Bool {
  every track in tracks { is_inside(track, width, height) }
}

pub spec fn Area.misses(self, other: Area) -> Bool {
  @right <= other.left or other.right <= @left or @bottom <= other.top or other.bottom <= @top
}

// The area runs into none of the track's bars.
pub spec fn Area.misses_bars_of(self, track: Track) -> Bool {
  every bar in track.bars { @misses(bar_area(bar)) }
}

// The area runs into nothing that's drawn for the track.
pub spec fn Area.misses_all_of(self, track: Track) -> Bool {
  @misses(label_area(track.label))
    and @misses_bars_of(track)
    and if track.piece is some(piece) { @misses(piece_area(piece)) }
}

// A set's label, bars and piece keep clear of each other. `are_bars_of` keeps its bars apart.
pub spec fn is_clear_of_itself(track: Track) -> Bool {
  label_area(track.label).misses_bars_of(track)
    and if track.piece is some(piece) {
      piece_area(piece).misses(label_area(track.label)) and piece_area(piece).misses_bars_of(track)
    }
}

// Nothing that's drawn for one set runs into anything that's drawn for the other.
pub spec fn are_clear_of_each_other(a: Track, b: Track) -> Bool {
  label_area(a.label).misses_all_of(b)
    and (every bar in a.bars { bar_area(bar).misses_all_of(b) })
    and if a.piece is some(piece) { piece_area(piece).misses_all_of(b) }
}

// No label, bar or piece is drawn over another.
pub spec fn nothing_collides(tracks: [Track]) -> Bool {
  every at, a in tracks {
    is_clear_of_itself(a) and every other, b in tracks {
      if at != other { are_clear_of_each_other(a, b) }
    }
  }
}
