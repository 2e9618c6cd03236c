// Groups items by the sets that they belong to.

import ../setbars { Combination }

// Returns every combination that has an item, largest first. Ties go by their sets, so the order in
// which items were listed has no effect on the chart.
pub fn combinations<Item: Key + Copy + Owned>(sets: [[Item]]) -> List<Combination<Item>> {
  sets_of = memberships(sets)
  groups = sets_of.keys().group_by(item => sets_of[item])
  groups
    .map((owners, items) => Combination { sets: owners, items })
    .sorted_by(combination => (-combination.items.size, combination.sets[..]))
}

// Returns, for each set, the positions of the combinations that it's in.
pub fn combinations_by_set<Item: Owned>(
  all: [Combination<Item>],
  set_count: Size,
) -> List<List<Size>> {
  var by_set = List.filled(set_count, List<Size>())
  for at, combination in all {
    for set in combination.sets { by_set[set].push(at) }
  }

  by_set
}

// Returns the sets that each item is in.
fn memberships<Item: Key + Copy + Owned>(sets: [[Item]]) -> Map<Item, List<Int>> {
  var sets_of = Map<Item, List<Int>>()
  for set, items in sets {
    for item in items {
      edit owners = sets_of.get_or_insert(item, [])
      if owners.last() != set { owners.push(set) }
    }
  }

  sets_of
}
