// Makes the sets that tests lay out. It isn't a .tests file, as the scripts here use it too.

import setbars { Name, NamedSet }

pub fn named(text: Str, items: [Int], width: Size = 10, height: Size = 10) -> NamedSet<Int> {
  NamedSet { name: Name { text, width, height }, items: copy items }
}

// A set whose name doesn't matter.
pub fn set_of(items: [Int]) -> NamedSet<Int> { named("set", items) }

// Both ends are included.
pub fn numbers(first: Int, last: Int) -> List<Int> {
  List.filled_by(last - first + 1, at => first + at)
}

// Three sets that meet in pairs. Their items are negative, to keep them apart from any other sets.
pub fn ring() -> List<NamedSet<Int>> { [set_of([-1, -2]), set_of([-2, -3]), set_of([-3, -1])] }

// One of a ring's three sets has to break.
pub const ring_bars = 4
