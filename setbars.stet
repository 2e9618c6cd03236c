// Lays out a chart of overlapping sets, in which each set is a horizontal bar and each column holds
// the items that are in exactly the same sets.
//
// Lengths are whole numbers in a unit of your choice, such as pixels. The origin is at the top
// left. A set is referred to by its position in the list that you give.

pub module

part src/proofs/setbars

import ./src/choice { Choice, choose, order_keeps_choice_right }
import ./src/columns { Placement, place }
import ./src/grouping
import ./src/order/order
import ./src/pieces { pieces_in }
import ./src/rules {
  are_bars_of, are_disjoint, are_inside, are_set_numbers, are_to_scale, breaks_no_set, budget_for,
  combinations_in, comes_first, covers, distinct_items, fill_width, has_focus, has_omitted_items,
  has_row_for_each, has_tracks_for, is_combination, is_at_right_edge, is_given, is_label_for,
  is_largest_first, is_label_placed, is_share_of, is_unbroken, is_valid_focus, is_wide_enough,
  items_in, keep_label_gap, lie_within, measure_rows, nothing_collides, run_left_to_right,
  strips_of,
}
import ./src/tracks
import ./src/widths { Ruler }

// A set's name, and the size that it has in your font.
pub data Name { text: Text, width: Size, height: Size }

// An item that's listed more than once counts once.
pub data NamedSet<Item: Owned> { name: Name, items: List<Item> }

pub data Options {
  // The set that has to be one unbroken bar.
  focus: Int? = none,
  // Omits more small combinations rather than leave a column less than half of its true share of
  // the width. Without this, as many are shown as fit at the least width.
  keep_scale: Bool = true,
  min_column_width: Size = 4,
  column_gap: Size = 2,
  // Bars are as thick as the height allows, within these limits.
  min_bar_height: Size = 4,
  max_bar_height: Size = 16,
  row_gap: Size = 6,
  // The least space between a label and the next set in its row.
  label_gap: Size = 8,
  // The most columns to show, or none for no limit.
  max_columns: Size? = none,
  // The fewest items that a column may have. The first combination is shown whatever its count.
  min_count: Size = 1,
  // If anything is omitted, a band at the right edge stands for it, and each set gets its piece.
  show_rest: Bool = false,
  // Puts the focus's columns before the others, so that its bar starts at the left edge. It stays
  // where it is if no set is broken, and starting there would break one.
  focus_first: Bool = false,
}
  where min_column_width >= 1
    and 1 <= min_bar_height <= max_bar_height
    and max_columns != 0
    and min_count >= 1

// The items that are in exactly these sets, and in no others.
pub data Combination<Item: Owned> {
  sets: List<Int>,    // In ascending order.
  items: List<Item>,  // Each item once, in the order in which they were first given.
}

// A combination that's shown.
pub data Column<Item: Owned> {
  sets: List<Int>,
  items: List<Item>,
  x: Int,
  width: Int,
  is_widened: Bool,  // It was too small to see, so it's wider than its count calls for.
}

// Stands for all the omitted items. It takes room as a last column with that many items would.
pub data Band { count: Int, x: Int, width: Int, is_widened: Bool }

// A rectangle over some neighboring columns, the first and the last included.
pub data Bar { first_column: Int, last_column: Int, x: Int, y: Int, width: Int, height: Int }

// A set's share of the band. All pieces start at the band's left edge, so their overlap says
// nothing about shared members. Draw them unlike bars.
pub data Piece { x: Int, y: Int, width: Int, height: Int }

// The box to draw a name in. It sits on top of the set's widest bar, or its piece if it has no bar.
pub data Label { text: Text, x: Int, y: Int, width: Int, height: Int }

// All that's drawn for one set. It has a bar or a piece, and its bars go from left to right.
pub data Track { set: Int, row: Int, label: Label, bars: List<Bar>, piece: Piece? = none }

// How many of a set's distinct items are in columns, and how many are omitted.
pub data SetCount { shown: Int, omitted: Int }

pub data Chart<Item: Owned> {
  columns: List<Column<Item>>,       // From left to right.
  omitted: List<Combination<Item>>,  // Largest first.
  band: Band?,                       // Only with `show_rest`, and if something is omitted.
  tracks: List<Track>,               // In the order of the sets.
  // These have no track, as they're empty, or all of their items are omitted and there's no band.
  undrawn_sets: List<Int>,
  set_counts: List<SetCount>,  // One for each set, whether it's drawn or not.
  row_count: Int,
  height: Int,  // How much of the available height is used.
}

pub fn Chart.shown_count(self) -> Int { @columns.sum(column => column.items.size) }

pub fn Chart.omitted_count(self) -> Int { @omitted.sum(combination => combination.items.size) }

pub type Problem =
  | no_such_focus(Int)
  | too_narrow(Size)  // Holds the least width that would do.
  | too_short(Size)   // Holds the least height that would do, at this width.
  | too_tall          // The height that's needed is more than a Size can hold.
  | too_wide          // So is the width that `show_rest` needs.

Problem is Shown {
  fn text(self) -> Text {
    match self {
      :no_such_focus(set) => "the focus is set {set}, and there's no such set"
      :too_narrow(needed) => "the chart needs a width of at least {needed}"
      :too_short(needed) => "the chart needs a height of at least {needed}"
      :too_tall => "the chart is too tall for any height"
      :too_wide => "the chart is too wide for any width"
    }
  }
}

// Lays the sets out in the available size.
pub fn layout<Item: Key + Copy + Owned>(
  sets: [NamedSet<Item>],
  width: Size,
  height: Size,
  options: Options = Options {},
) -> Chart<Item> fails Problem {
  // A column holds all the items that are in just the sets that it names, and no others. So does
  // each omitted combination.
  claim if succeeds {
    every each in result.columns { is_combination(each.sets, each.items, sets) }
  }

  claim if succeeds {
    every each in result.omitted { is_combination(each.sets, each.items, sets) }
  }

  claim if succeeds {
    result.shown_count() + result.omitted_count() == distinct_items(sets).size()
  }

  // Each item is listed exactly once, and nothing else is.
  claim if succeeds {
    every item: Item {
      result.columns.sum(each => each.items.count_of(item))
          + result.omitted.sum(each => each.items.count_of(item))
        == Int(is_given(item, sets))
    }
  }

  // A set's counts are of its items in the columns and in what's omitted, and they add up to its
  // distinct items.
  claim if succeeds {
    result.set_counts.size == sets.size and every number, count in result.set_counts {
      count.shown
          == result.columns.sum(each => if each.sets.has(number) { each.items.size } else { 0 })
        and count.omitted == items_in(number, result.omitted)
        and count.shown + count.omitted == SpecSet.of(sets[number].items).size()
    }
  }

  // There's a band just when the rest is shown and something is omitted, and it stands for all of
  // that.
  claim if succeeds {
    (result.band is not none) == (options.show_rest and not result.omitted.is_empty())
  }

  claim if succeeds and result.band is some(band) {
    band.count == result.omitted_count() and is_at_right_edge(band, result.columns, width)
  }

  // The columns and the band fill the width, with the caller's gap between them, and none is too
  // narrow.
  claim if succeeds {
    fill_width(
      strips_of(result.columns, result.band),
      width,
      options.min_column_width,
      options.column_gap,
    )
  }

  // Widths follow counts, and `keep_scale` leaves each column and the band half of its true share.
  spec budget = budget_for(width, options, distinct_items(sets).size())
  claim if succeeds {
    are_to_scale(
      strips_of(result.columns, result.band),
      options.min_column_width,
      options.column_gap,
    )
  }

  claim if succeeds and options.keep_scale {
    every strip in strips_of(result.columns, result.band) {
      budget.has_half_share(strip.width + options.column_gap, strip.count)
    }
  }

  // A set's bars cover a column exactly when its items belong to the set, and a set that has items
  // in a column isn't left out.
  claim if succeeds { run_left_to_right(result.columns) }
  claim if succeeds {
    every track in result.tracks {
      0 <= track.set < sets.size
        and are_bars_of(track.set, track.bars, result.columns)
        and every at, column in result.columns {
          every item in column.items { covers(track.bars, at) == sets[track.set].items.has(item) }
        }
    }
  }

  claim if succeeds { has_tracks_for(sets.size, result.tracks, result.columns) }

  // With the rest shown, a set has a piece just when some of its items are omitted. It's the set's
  // share of the band.
  claim if succeeds {
    every track in result.tracks {
      (track.piece is not none)
        == (options.show_rest and has_omitted_items(sets[track.set], result.omitted))
    }
  }

  claim if succeeds {
    every track in result.tracks {
      is_share_of(track.piece, result.band, result.set_counts[track.set].omitted)
    }
  }

  // The undrawn sets are those with no track. With the rest shown they're the empty ones, and
  // otherwise those with no item in a column.
  claim if succeeds {
    are_set_numbers(result.undrawn_sets, sets.size) and every number, set in sets {
      is_undrawn = result.undrawn_sets.has(number)
      is_undrawn == (every track in result.tracks { track.set != number })
        and is_undrawn
          == if options.show_rest {
            set.items.is_empty()
          } else {
            every column in result.columns { are_disjoint(column.items, set.items) }
          }
    }
  }

  // The focus is one bar.
  claim if succeeds and options.focus is some(focus) and not sets[focus].items.is_empty() {
    any track in result.tracks { track.set == focus and track.bars.size == 1 }
  }

  // With the focus first, its bar starts at the left edge, unless no set is broken.
  claim if succeeds and options.focus_first and any track in result.tracks { track.bars.size > 1 } {
    every track in result.tracks {
      every bar in track.bars {
        if options.focus == track.set { bar.first_column == 0 and bar.x == 0 }
      }
    }
  }

  // A set has only one track. Sets that share a row have no item in common.
  claim if succeeds {
    every at, a in result.tracks {
      every b in result.tracks[..at] {
        b.set < a.set and if a.row == b.row { are_disjoint(sets[a.set].items, sets[b.set].items) }
      }
    }
  }

  // Nor do they interleave. All of one set, its piece included, ends before any of the next, and
  // its label ends `label_gap` before that.
  claim if succeeds { keep_label_gap(result.tracks, options.label_gap) }

  // A track's `row` decides its `y`. Rows are `row_gap` apart, and bars are as thick as they may
  // be.
  claim if succeeds {
    rows = measure_rows(result.tracks, result.row_count, options.row_gap)
    rows.are_filled_by(result.tracks)
      and rows.suit(height, options)
      and result.height == rows.height()
  }

  claim if succeeds {
    every track in result.tracks { is_label_for(track.label, sets[track.set].name) }
  }

  // A label is over its own set's widest bar, or else its piece, so it can't be taken for
  // another's.
  claim if succeeds {
    every track in result.tracks {
      is_label_placed(track.label.x, track.label.width, track.bars, track.piece, width)
    }
  }

  // Everything is inside the size that was given, and nothing is drawn on top of anything else.
  claim if succeeds {
    lie_within(result.columns, width) and result.height <= height
  }

  claim if succeeds { are_inside(result.tracks, width, result.height) }
  claim if succeeds { nothing_collides(result.tracks) }

  // Something is always shown. Only one column can be kept ahead of a larger combination: the
  // focus's largest, when the focus has no other column.
  claim if succeeds and result.columns.is_empty() { result.omitted.is_empty() }
  claim if succeeds { is_largest_first(result.omitted) }
  claim if succeeds {
    every column in result.columns {
      every each in result.omitted {
        if each.items.size > column.items.size {
          has_focus(column.sets, options.focus)
            and not has_focus(each.sets, options.focus)
            and result.columns.count(other => has_focus(other.sets, options.focus)) == 1
        }
      }
    }
  }

  // The caller's limits are kept. A column can only be under the least count if it's the only one,
  // or the focus's only one, which by the claim above makes it the first combination.
  claim if succeeds and options.max_columns is some(most) { result.columns.size <= most }
  claim if succeeds {
    every column in result.columns {
      if column.items.size < options.min_count and result.columns.size > 1 {
        has_focus(column.sets, options.focus)
          and result.columns.count(other => has_focus(other.sets, options.focus)) == 1
      }
    }
  }

  // The columns and the band fit, and the largest omitted combination would break a limit or
  // wouldn't fit.
  claim if succeeds {
    budget.is_spent(
      result.columns.map(column => column.items.size),
      result.omitted.first()?.items.size,
      options,
    )
  }

  // What's shown is chosen without regard to `focus_first`. proved.stet compares the two charts.
  claim if succeeds {
    plain = choose(grouping.combinations(sets), sets, ruler_for(width, options), Options {
      ..options,
      focus_first: false,
    })

    is_permutation(combinations_in(result.columns), plain.shown)
      and identical(result.omitted, order.by_size_and_sets(plain.omitted))
  }

  // A bad focus is refused first, and then a width that's too small, with the least that would do.
  spec has_valid_focus = is_valid_focus(options.focus, sets.size)
  claim (fails :no_such_focus(_)) == not has_valid_focus
  claim if fails :no_such_focus(set) { options.focus == set }
  spec has_some_width = is_wide_enough(1 << 56, sets, options)
  claim (fails :too_wide) == (has_valid_focus and options.show_rest and not has_some_width)
  claim (fails :too_narrow(_))
    == (has_valid_focus and has_some_width and not is_wide_enough(width, sets, options))
  claim if fails :too_narrow(least) {
    every other: Size { is_wide_enough(other, sets, options) == (other >= least) }
  }

  // Any other request is accepted if each set could have a row to itself. proved.stet says just
  // which heights are refused.
  claim if has_valid_focus
      and is_wide_enough(width, sets, options)
      and has_row_for_each(height, sets.map(set => set.name), options) {
    succeeds
  }

  // The claims end here, and the steps begin. First, refuse what no choice of columns could mend.
  if options.focus is some(focus) and not 0 <= focus < sets.size { fail :no_such_focus(focus) }
  needed = Size.of(least_width(sets, options)) else fail :too_wide
  if width < needed { fail :too_narrow(needed) }

  // Group the items.
  all = grouping.combinations(sets)
  by_set = grouping.combinations_by_set(all, sets.size)
  spec as_grouped = all

  // Choose what's shown.
  ruler = ruler_for(width, options)
  chosen = choose(all, sets, ruler, options)
  spec as_taken = chosen

  // Put it in order.
  shown = order.arrange(take chosen.shown, options.focus, options.focus_first)
  omitted = order.by_size_and_sets(take chosen.omitted)
  spec ordered = Choice { shown, omitted }
  proof order_keeps_choice_right(ordered, as_taken, as_grouped, ruler, options)
  proof every_item_is_listed(ordered.shown, omitted, as_grouped, sets)

  // Share out the width, and then the height.
  set_counts = grouping.set_counts(shown, omitted, sets.size)
  rest = if options.show_rest { omitted.sum(each => each.items.size) } else { 0 }
  Placement { columns, band } = take place(shown, rest, ruler)
  proof omitted_counts_are_shares(set_counts, omitted, sets)
  pieces = pieces_in(band, set_counts)
  stack = tracks.stack(sets.map(set => set.name), by_set, columns, pieces, width, height, options)

  proof counts_are_right(set_counts, ordered.shown, omitted, columns, sets)
  proof sets_meet_in_combinations(sets, as_grouped, by_set)
  proof bars_cover_members(stack.tracks, columns, sets)
  proof right_sets_are_drawn(stack.tracks, columns, omitted, sets, options.show_rest)
  proof focus_is_kept(stack.tracks, ordered.shown, columns, sets.size, options)

  Chart {
    columns,
    omitted,
    band,
    undrawn_sets: undrawn(sets.size, stack.tracks),
    set_counts,
    tracks: stack.tracks,
    row_count: stack.row_count,
    height: stack.height,
  }
}

// There has to be room for one column, for a band beside it if the rest is shown, and for the name
// of any set that might be drawn.
fn least_width<Item: Owned>(sets: [NamedSet<Item>], options: Options) -> Int {
  claim result >= 1
  claim every width: Size { is_wide_enough(width, sets, options) == (width >= result) }

  var least: Int = options.min_column_width
  if options.show_rest { least += options.column_gap + options.min_column_width }
  for set in sets {
    if not set.items.is_empty() { least = max(least, set.name.width) }
  }

  least
}

fn ruler_for(width: Size, options: Options) -> Ruler {
  Ruler { width, min_column_width: options.min_column_width, column_gap: options.column_gap }
}

fn undrawn(set_count: Size, drawn: [Track]) -> List<Int> {
  claim are_set_numbers(result, set_count)
  claim every set in 0..set_count {
    result.has(set) == every track in drawn { track.set != set }
  }

  drawn_sets = Set.of(drawn.map(track => track.set))
  List.filled_by(set_count, set => set).filter(set => not drawn_sets.has(set))
}
