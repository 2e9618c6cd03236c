// Lays out a chart of overlapping sets, in which each set is a horizontal bar and each column holds
// the items that are in exactly the same sets.

pub module

// The items that are in exactly these sets, and in no others.
pub data Combination<Item: Owned> {
  sets: List<Int>,    // Positions in the caller's list of sets, in ascending order.
  items: List<Item>,  // Each item once, in the order in which they were first given.
}
