// Which requests are refused.

part of rules

pub spec fn is_valid_focus(focus: Int?, set_count: Int) -> Bool {
  if focus is some(set) { 0 <= set < set_count }
}

// There's room for one column, or two and a gap if the rest is shown, and for the name of each set
// that has items.
pub spec fn is_wide_enough<Item: Owned>(
  width: Int,
  sets: [NamedSet<Item>],
  options: Options,
) -> Bool {
  width >= options.min_column_width
    and (if options.show_rest { width >= 2 * options.min_column_width + options.column_gap })
    and every set in sets { set.items.is_empty() or set.name.width <= width }
}

// There's room for as many rows as there are names, whichever name sets their height.
pub spec fn has_row_for_each(height: Int, names: [Name], options: Options) -> Bool {
  every name in names {
    names.size * (name.height + options.min_bar_height + options.row_gap) - options.row_gap
      <= height
  }
}
