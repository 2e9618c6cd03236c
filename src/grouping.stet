// Groups items by the sets that they belong to.

import ../setbars { Combination, NamedSet, SetCount }
import ./rules { are_set_numbers, is_in_just, distinct_items, is_combination, is_given, items_in }

// Returns every combination that has an item.
pub fn combinations<Item: Key + Copy + Owned>(sets: [NamedSet<Item>]) -> List<Combination<Item>> {
  claim every each in result { is_combination(each.sets, each.items, sets) }
  claim result.sum(each => each.items.size) == distinct_items(sets).size()
  claim every item: Item {
    result.sum(each => each.items.count_of(item)) == Int(is_given(item, sets))
  }

  claim every at, set in sets {
    set.items.is_empty() or any each in result { each.sets.has(at) }
  }

  claim every set in sets {
    every item in set.items {
      any each in result { each.items.has(item) }
    }
  }

  sets_of = memberships(sets)
  found = group(sets_of)
  prove every at, set in sets {
    set.items.is_empty() or any each in found { each.sets.has(at) }
  } by {
    if set.items.first() is some(item) { prove sets_of.has(item) and sets_of[item].has(at) }
  }

  prove every each in found { is_combination(each.sets, each.items, sets) } by {
    prove sets_of.has(each.items[0]) and sets_of[each.items[0]] == each.sets
    prove every item: Item {
      if is_in_just(item, each.sets, sets) { each.items.has(item) }
    } by {
      same_sets_same_list(item, sets_of[item], each.sets, sets)
    }
  }

  found
}

fn group<Item: Key + Copy + Owned>(sets_of: Map<Item, List<Int>>) -> List<Combination<Item>> {
  claim result.sum(each => each.items.size) == sets_of.size
  claim every item: Item {
    result.sum(each => each.items.count_of(item)) == Int(sets_of.has(item))
  }

  claim every each in result {
    each.items.size > 0
      and every item in each.items { sets_of.has(item) and sets_of[item] == each.sets }
  }

  claim every each in result {
    every item, owners in sets_of {
      if owners == each.sets { each.items.has(item) }
    }
  }

  claim every item, _ in sets_of {
    any each in result { each.items.has(item) }
  }

  var groups = Map<List<Int>, List<Item>>()
  for at in 0..sets_of.size {
    invariant groups.values().sum(items => items.size) == at
    invariant every item: Item {
      groups.values().sum(items => items.count_of(item)) == sets_of.keys()[..at].count_of(item)
    }

    invariant every owners, items in groups {
      items.size > 0 and every item in items { sets_of.has(item) and sets_of[item] == owners }
    }

    invariant every done in 0..at {
      groups.get(sets_of.value_at(done)) is some(items) and items.has(sets_of.key_at(done))
    }

    groups.get_or_insert(sets_of.value_at(at), []).push(sets_of.key_at(at))
  }

  found = groups.map((owners, items) => Combination { sets: owners, items })
  prove every item, owners in sets_of {
    groups.position(owners) is some(at) and found[at].items.has(item)
  }

  found
}

// Returns, for each set, the positions of the combinations that it's in.
pub fn combinations_by_set<Item: Owned>(
  all: [Combination<Item>],
  set_count: Size,
) -> List<List<Size>> {
  claim result.size == set_count
  claim every at, combination in all {
    every set in 0..set_count {
      if combination.sets.has(set) { result[set].has(at) }
    }
  }

  var by_set = lists_with_room(all, set_count)
  for at, combination in all {
    for set in combination.sets { by_set[set].push(at) }
  }

  by_set
}

// Returns an empty list for each set, with room for just its combinations. Lists that grow as
// they're filled can take a tenth more memory at the peak, if there are very many sets.
fn lists_with_room<Item: Owned>(all: [Combination<Item>], set_count: Size) -> List<List<Size>> {
  var sizes = List.filled(set_count, 0)
  for combination in all {
    for set in combination.sets { sizes[set] += 1 }
  }

  var lists = List.filled(set_count, List<Size>())
  for set, edit list in lists { list.reserve(sizes[set]) }
  lists
}

// Returns, for each set, how many of its items are shown and how many are omitted.
pub fn set_counts<Item: Owned>(
  shown: [Combination<Item>],
  omitted: [Combination<Item>],
  set_count: Size,
) -> List<SetCount> {
  proved require every each in shown { are_set_numbers(each.sets, set_count) }
  proved require every each in omitted { are_set_numbers(each.sets, set_count) }
  claim result.size == set_count
  claim every set, count in result {
    count.shown == items_in(set, shown) and count.omitted == items_in(set, omitted)
  }

  in_shown = items_by_set(shown, set_count)
  in_omitted = items_by_set(omitted, set_count)
  List.filled_by(set_count, set => SetCount { shown: in_shown[set], omitted: in_omitted[set] })
}

fn items_by_set<Item: Owned>(all: [Combination<Item>], set_count: Size) -> List<Int> {
  proved require every each in all { are_set_numbers(each.sets, set_count) }
  claim result.size == set_count and every set, count in result { count == items_in(set, all) }

  var counts = List.filled(set_count, 0)
  for at, combination in all {
    for done, set in combination.sets {
      invariant counts.size == set_count and every other, count in counts {
        count
          == items_in(other, all[..at])
            + if combination.sets[..done].has(other) { combination.items.size } else { 0 }
      }

      counts[set] += combination.items.size
    }
  }

  counts
}

// Returns the sets that each item is in.
fn memberships<Item: Key + Copy + Owned>(sets: [NamedSet<Item>]) -> Map<Item, List<Int>> {
  claim result.size == distinct_items(sets).size()
  claim every item: Item {
    result.has(item) == any set in sets { set.items.has(item) }
  }

  claim every _, owners in result { owners.size > 0 and are_set_numbers(owners, sets.size) }
  claim every item, owners in result {
    every at, set in sets { owners.has(at) == set.items.has(item) }
  }

  var sets_of = Map<Item, List<Int>>()
  for number, set in sets {
    invariant every item: Item {
      sets_of.has(item) == any at in 0..number { sets[at].items.has(item) }
    }

    invariant every _, owners in sets_of { owners.size > 0 and are_set_numbers(owners, number) }
    invariant every item, owners in sets_of {
      every at in 0..sets.size { owners.has(at) == (at < number and sets[at].items.has(item)) }
    }

    for done, item in set.items {
      invariant every other: Item {
        sets_of.has(other)
          == (set.items[..done].has(other) or any at in 0..number { sets[at].items.has(other) })
      }

      invariant every _, owners in sets_of {
        owners.size > 0 and are_set_numbers(owners, number + 1)
      }

      invariant every other, owners in sets_of {
        every at in 0..sets.size {
          owners.has(at)
            == if at == number {
              set.items[..done].has(other)
            } else {
              at < number and sets[at].items.has(other)
            }
        }
      }

      edit owners = sets_of.get_or_insert(item, [])
      if owners.last() != number { owners.push(number) }
    }
  }

  spec distinct = distinct_items(sets).keys()
  prove every item: Item { distinct_items(sets).has(item) == sets_of.has(item) }
  proof pigeonhole(sets_of.keys(), item => item, distinct)
  proof pigeonhole(distinct, item => item, sets_of.keys())
  sets_of
}

// There's only one way to list an item's sets, so items that are in the same sets get the same key.
proof fn same_sets_same_list<Item: Key + Owned>(
  item: Item,
  a: [Int],
  b: [Int],
  sets: [NamedSet<Item>],
) {
  require are_set_numbers(a, sets.size), is_in_just(item, a, sets)
  require are_set_numbers(b, sets.size), is_in_just(item, b, sets)
  claim a == b

  prove every number in a { sets[number].items.has(item) and b.has(number) }
  prove every number in b { sets[number].items.has(item) and a.has(number) }

  same_members_sorted(a, b, (x, y) => x < y)
}
