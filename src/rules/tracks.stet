// Each set's bars, piece and label, from left to right.

part of rules

// Each set that a column names has a track.
pub spec fn has_tracks_for<Item: Owned>(
  set_count: Int,
  tracks: [Track],
  columns: [Column<Item>],
) -> Bool {
  every set in 0..set_count {
    every column in columns {
      if column.sets.has(set) {
        any track in tracks { track.set == set }
      }
    }
  }
}

pub spec fn covers(bars: [Bar], column: Int) -> Bool {
  any bar in bars { bar.first_column <= column <= bar.last_column }
}

// The bar runs from the left edge of its first column to the right edge of its last.
pub spec fn is_aligned<Item: Owned>(bar: Bar, columns: [Column<Item>]) -> Bool {
  0 <= bar.first_column <= bar.last_column < columns.size
    and bar.x == columns[bar.first_column].x
    and bar.x + bar.width == columns[bar.last_column].x + columns[bar.last_column].width
}

// The bars cover just the columns that name the set, and there's a column between any two of them.
pub spec fn are_bars_of<Item: Owned>(set: Int, bars: [Bar], columns: [Column<Item>]) -> Bool {
  (every bar in bars { is_aligned(bar, columns) })
    and (every at, column in columns { covers(bars, at) == column.sets.has(set) })
    and every at, bar in bars {
      every before in 0..at { bars[before].last_column + 1 < bar.first_column }
    }
}

// A set with so many omitted items has a piece just when there's a band, and it's that set's share.
pub spec fn is_share_of(piece: Piece?, band: Band?, omitted: Int) -> Bool {
  if band is some(rest) and omitted > 0 {
    piece is some(own)
      and own.x == rest.x
      and rest.count > 0
      and own.width == max(1, rest.width * omitted / rest.count)
  } else {
    piece is none
  }
}

// The piece has some width, and lies between the columns and the chart's right edge.
pub spec fn is_past<Item: Owned>(piece: Piece?, columns: [Column<Item>], width: Int) -> Bool {
  if piece is some(own) {
    0 <= own.x < own.x + own.width <= width and lie_within(columns, own.x)
  }
}

// The two are the same from left to right, or are both missing.
pub spec fn have_same_span(a: Piece?, b: Piece?) -> Bool { a?.x == b?.x and a?.width == b?.width }

pub spec fn is_label_for(label: Label, name: Name) -> Bool {
  label.text == name.text and label.width == name.width and label.height == name.height
}

// One of the widest bars starts under the box that begins at `x`.
pub spec fn is_over_widest(x: Int, width: Int, bars: [Bar]) -> Bool {
  opaque

  any bar in bars {
    x <= bar.x < x + max(width, 1) and every other in bars { other.width <= bar.width }
  }
}

// A label is over its set's widest bar. With no bar it starts where the piece does, unless it would
// stick out of the chart.
pub spec fn is_label_placed(
  x: Int,
  width: Int,
  bars: [Bar],
  piece: Piece?,
  chart_width: Int,
) -> Bool {
  if bars.size > 0 {
    is_over_widest(x, width, bars)
  } else {
    piece is some(own) and x == min(own.x, chart_width - width)
  }
}
