// Where the columns and the band are, and how wide.

part of rules

// Each column has some width, and starts after all the earlier ones end.
pub spec fn run_left_to_right<Item: Owned>(columns: [Column<Item>]) -> Bool {
  every at, column in columns {
    column.width > 0
      and every before in 0..at { columns[before].x + columns[before].width <= column.x }
  }
}

pub spec fn lie_within<Item: Owned>(columns: [Column<Item>], width: Int) -> Bool {
  every column in columns { 0 <= column.x and column.x + column.width <= width }
}

// The band runs from somewhere after the columns to the chart's right edge.
pub spec fn is_at_right_edge<Item: Owned>(band: Band, columns: [Column<Item>], width: Int) -> Bool {
  0 <= band.x < band.x + band.width == width and lie_within(columns, band.x)
}

// A column or the band, which take room in the same way.
pub spec data Strip { count: Int, x: Int, width: Int, is_widened: Bool }

pub spec fn strips_of<Item: Owned>(columns: [Column<Item>], band: Band?) -> [Strip] {
  shown = columns.map(each => {
    Strip { count: each.items.size, x: each.x, width: each.width, is_widened: each.is_widened }
  })

  rest = band else return shown
  shown + [Strip { count: rest.count, x: rest.x, width: rest.width, is_widened: rest.is_widened }]
}

pub spec fn fill_width(strips: [Strip], width: Int, min_width: Int, gap: Int) -> Bool {
  every at, strip in strips {
    strip.width >= min_width
      and strip.x == (if at == 0 { 0 } else { strips[at - 1].x + strips[at - 1].width + gap })
      and if at == strips.size - 1 { strip.x + strip.width == width }
  }
}

// The first column has no more pitch for each item than the other, give or take a unit of each.
pub spec fn is_within_scale(pitch: Int, count: Int, other_pitch: Int, other_count: Int) -> Bool {
  (pitch - 1) * other_count < (other_pitch + 1) * count
}

pub spec fn are_to_scale(strips: [Strip], min_width: Int, gap: Int) -> Bool {
  every strip in strips {
    if strip.is_widened {
      strip.width == min_width
    } else {
      every other in strips {
        is_within_scale(strip.width + gap, strip.count, other.width + gap, other.count)
      }
    }
  }
}
