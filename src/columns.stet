// Makes columns of the combinations that are shown, and a band of the rest.

import ../setbars { Band, Column, Combination }
import ./rules {
  Budget, are_to_scale, combinations_in, fill_width, has_focus, is_at_right_edge, lie_within,
  run_left_to_right, strips_of,
}
import ./widths { Ruler }

pub data Placement<Item: Owned> { columns: List<Column<Item>>, band: Band? }

// Shares the width among combinations that fit, keeping their order, and a band for `rest` items
// unless that's 0.
pub fn place<Item: Owned>(
  take combinations: List<Combination<Item>>,
  rest: Int,
  ruler: Ruler,
) -> Placement<Item> {
  proved require rest >= 0
  proved require ruler.has_room_for(with_band(combinations.map(each => each.items.size), rest))
  spec strips = strips_of(result.columns, result.band)
  claim result.columns.size == old combinations.size and run_left_to_right(result.columns)
  claim (result.band is none) == (rest == 0)
  claim if result.band is some(band) {
    band.count == rest and is_at_right_edge(band, result.columns, ruler.width)
  }

  claim fill_width(strips, ruler.width, ruler.min_column_width, ruler.column_gap)
  claim lie_within(result.columns, ruler.width)
  claim if result.columns.size > 0 { result.columns[0].x == 0 }
  claim are_to_scale(strips, ruler.min_column_width, ruler.column_gap)
  claim every budget: Budget {
    if budget == ruler.budget(true, budget.show_rest, budget.total)
        and budget.total > 0
        and budget.fits(with_band((old combinations).map(each => each.items.size), rest)) {
      every strip in strips {
        budget.has_half_share(strip.width + ruler.column_gap, strip.count)
      }
    }
  }

  claim result.columns.sum(each => each.items.size)
    == (old combinations).sum(each => each.items.size)
  claim every focus: Int? {
    result.columns.count(each => has_focus(each.sets, focus))
      == (old combinations).count(each => has_focus(each.sets, focus))
  }

  claim result.columns.map(each => each.items.size)
    == (old combinations).map(each => each.items.size)
  claim every item: Item {
    result.columns.sum(each => each.items.count_of(item))
      == (old combinations).sum(each => each.items.count_of(item))
  }

  claim every at, each in old combinations {
    result.columns[at].sets == each.sets and identical(result.columns[at].items, each.items)
  }

  claim identical(combinations_in(result.columns), old combinations)

  var all_counts = combinations.map(each => each.items.size)
  if rest > 0 { all_counts.push(rest) }
  slots = ruler.slots(all_counts)
  var columns = List<Column<Item>>()
  for at, combination in take combinations {
    Combination { sets, items } = take combination
    slot = slots[at]
    columns.push(Column { sets, items, x: slot.x, width: slot.width, is_widened: slot.is_widened })
  }

  band = slots.get(columns.size)
    .map(last => Band { count: rest, x: last.x, width: last.width, is_widened: last.is_widened })
  spec placed = strips_of(columns, band)
  prove placed.size == slots.size and every at, strip in placed {
    strip.count == all_counts[at]
      and strip.x == slots[at].x
      and strip.width == slots[at].width
      and strip.is_widened == slots[at].is_widened
  }

  Placement { columns, band }
}

// The counts of the columns, and then that of the band if there is one.
pub spec fn with_band(counts: [Int], rest: Int) -> [Int] {
  if rest > 0 { counts + [rest] } else { counts }
}
