// The terms in which the package's claims are written. None of this is compiled.

import ../setbars { NamedSet }

pub spec fn distinct_items<Item: Key + Owned>(sets: [NamedSet<Item>]) -> SpecSet<Item> {
  SpecSet.of(sets.flat_map(set => set.items))
}

// There are some items, and each is in the sets that `owners` lists and in no others.
pub spec fn is_combination<Item: Key + Owned>(
  owners: [Int],
  items: [Item],
  sets: [NamedSet<Item>],
) -> Bool {
  items.size > 0 and every item in items {
    every at, set in sets { owners.has(at) == set.items.has(item) }
  }
}
