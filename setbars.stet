// Lays out a chart of overlapping sets, in which each set is a horizontal bar and each column holds
// the items that are in exactly the same sets.
//
// Lengths are whole numbers in a unit of your choice, such as pixels. The origin is at the top
// left. A set is referred to by its position in the list that you give.

pub module

import ./src/grouping
import ./src/widths { Ruler }

// A set's name, and the size that it has in your font.
pub data Name { text: Text, width: Size, height: Size }

// An item that's listed more than once counts once.
pub data NamedSet<Item: Owned> { name: Name, items: List<Item> }

pub data Options {
  // The set that has to be one unbroken bar.
  focus: Int? = none,
  // Omits more small combinations rather than leave a column less than half of its true share of
  // the width. Without this, as many are shown as fit at the least width.
  keep_scale: Bool = true,
  min_column_width: Size = 4,
  column_gap: Size = 2,
} where min_column_width >= 1

// The items that are in exactly these sets, and in no others.
pub data Combination<Item: Owned> {
  sets: List<Int>,    // In ascending order.
  items: List<Item>,  // Each item once, in the order in which they were first given.
}

// A combination that's shown.
pub data Column<Item: Owned> {
  sets: List<Int>,
  items: List<Item>,
  x: Int,
  width: Int,
  is_widened: Bool,  // It was too small to see, so it's wider than its count calls for.
}

pub data Chart<Item: Owned> {
  columns: List<Column<Item>>,       // From left to right.
  omitted: List<Combination<Item>>,  // Largest first.
}

pub fn Chart.shown_count(self) -> Int { @columns.sum(column => column.items.size) }

pub fn Chart.omitted_count(self) -> Int { @omitted.sum(combination => combination.items.size) }

pub type Problem =
  | no_such_focus(Int)
  | too_narrow(Size)  // Holds the least width that would do.

Problem is Shown {
  fn text(self) -> Text {
    match self {
      :no_such_focus(set) => "the focus is set {set}, and there's no such set"
      :too_narrow(needed) => "the chart needs a width of at least {needed}"
    }
  }
}

// Lays the sets out in the available size.
pub fn layout<Item: Key + Copy + Owned>(
  sets: [NamedSet<Item>],
  width: Size,
  options: Options = Options {},
) -> Chart<Item> fails Problem {
  if options.focus is some(focus) and not 0 <= focus < sets.size { fail :no_such_focus(focus) }
  needed = least_width(sets, options)
  if width < needed { fail :too_narrow(needed) }

  ruler = Ruler {
    width,
    min_column_width: options.min_column_width,
    column_gap: options.column_gap,
  }

  var shown = by_priority(grouping.combinations(sets.map(set => set.items[..])), options.focus)
  omitted = shown.split_off(ruler.fitting(counts(shown), options.keep_scale))
  Chart { columns: columns_for(shown, ruler), omitted }
}

// There has to be room for one column, and for the name of any set that might be drawn.
fn least_width<Item: Owned>(sets: [NamedSet<Item>], options: Options) -> Size {
  var least = options.min_column_width
  for set in sets {
    if not set.items.is_empty() { least = max(least, set.name.width) }
  }

  least
}

// Moves the focus's largest combination to the front, so that the focus is never left without a
// bar.
fn by_priority<Item: Owned>(
  take largest_first: List<Combination<Item>>,
  focus: Int?,
) -> List<Combination<Item>> {
  if focus is some(set) and largest_first.find_where(each => each.sets.has(set)) is some(at) {
    largest_first[..at + 1].rotate_right(1)
  }

  largest_first
}

fn counts<Item: Owned>(combinations: [Combination<Item>]) -> List<Int> {
  combinations.map(combination => combination.items.size)
}

fn columns_for<Item: Owned>(
  take combinations: List<Combination<Item>>,
  ruler: Ruler,
) -> List<Column<Item>> {
  slots = ruler.slots(counts(combinations))
  var columns = List<Column<Item>>()
  for at, combination in take combinations {
    Combination { sets, items } = take combination
    slot = slots[at]
    columns.push(Column { sets, items, x: slot.x, width: slot.width, is_widened: slot.is_widened })
  }

  columns
}
