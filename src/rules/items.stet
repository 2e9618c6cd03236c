// Which items are in which sets and combinations.

part of rules

pub spec fn distinct_items<Item: Key + Owned>(sets: [NamedSet<Item>]) -> SpecSet<Item> {
  SpecSet.of(sets.flat_map(set => set.items))
}

pub spec fn is_given<Item: Key + Owned>(item: Item, sets: [NamedSet<Item>]) -> Bool {
  any set in sets { set.items.has(item) }
}

// `owners` lists some of the sets, and `items` has all that's in just those sets, and nothing else.
pub spec fn is_combination<Item: Key + Owned>(
  owners: [Int],
  items: [Item],
  sets: [NamedSet<Item>],
) -> Bool {
  opaque

  owners.size > 0
    and are_set_numbers(owners, sets.size)
    and items.size > 0
    and (every item in items { is_in_just(item, owners, sets) })
    and every item: Item {
      if is_in_just(item, owners, sets) { items.has(item) }
    }
}

pub spec fn is_in_just<Item: Key + Owned>(
  item: Item,
  owners: [Int],
  sets: [NamedSet<Item>],
) -> Bool {
  every at, set in sets { owners.has(at) == set.items.has(item) }
}

// Each is the position of a set, and they're in ascending order with no repeats.
pub spec fn are_set_numbers(numbers: [Int], set_count: Int) -> Bool {
  every at, number in numbers {
    0 <= number < set_count and every before in 0..at { numbers[before] < number }
  }
}

pub spec fn combinations_in<Item: Owned>(columns: [Column<Item>]) -> [Combination<Item>] {
  columns.map(column => Combination { sets: column.sets, items: column.items })
}

// How many items of these combinations are in the set.
pub spec fn items_in<Item: Owned>(set: Int, all: [Combination<Item>]) -> Int {
  all.sum(each => if each.sets.has(set) { each.items.size } else { 0 })
}

pub spec fn has_omitted_items<Item: Key + Owned>(
  set: NamedSet<Item>,
  omitted: [Combination<Item>],
) -> Bool {
  any each in omitted { not are_disjoint(each.items, set.items) }
}

pub spec fn has_focus(owners: [Int], focus: Int?) -> Bool { focus is some(set) and owners.has(set) }

pub spec fn are_disjoint<T: Key>(a: [T], b: [T]) -> Bool {
  every item in a { not b.has(item) }
}
