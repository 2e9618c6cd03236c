// Groups items by the sets that they belong to.

import ../setbars { Combination, NamedSet }
import ./rules { distinct_items, is_combination, is_given, is_largest_first }

// Returns every combination that has an item, largest first. Ties go by their sets, so the order in
// which items were listed has no effect on the chart.
pub fn combinations<Item: Key + Copy + Owned>(sets: [NamedSet<Item>]) -> List<Combination<Item>> {
  claim every each in result { is_combination(each.sets, each.items, sets) }
  claim is_largest_first(result)
  claim result.sum(each => each.items.size) == distinct_items(sets).size()
  claim every item: Item {
    result.sum(each => each.items.count_of(item)) == Int(is_given(item, sets))
  }

  claim every at, set in sets {
    set.items.is_empty() or any each in result { each.sets.has(at) }
  }

  claim every set in sets {
    every item in set.items {
      any each in result { each.items.has(item) }
    }
  }

  sets_of = memberships(sets)
  found = group(sets_of)
  prove every at, set in sets {
    set.items.is_empty() or any each in found { each.sets.has(at) }
  } by {
    if set.items.first() is some(item) { prove sets_of.has(item) and sets_of[item].has(at) }
  }

  found.sorted_by(combination => (-combination.items.size, combination.sets[..]))
}

fn group<Item: Key + Copy + Owned>(sets_of: Map<Item, List<Int>>) -> List<Combination<Item>> {
  claim result.sum(each => each.items.size) == sets_of.size
  claim every item: Item {
    result.sum(each => each.items.count_of(item)) == Int(sets_of.has(item))
  }

  claim every each in result {
    each.items.size > 0
      and every item in each.items { sets_of.has(item) and sets_of[item] == each.sets }
  }

  claim every item, _ in sets_of {
    any each in result { each.items.has(item) }
  }

  var groups = Map<List<Int>, List<Item>>()
  for at in 0..sets_of.size {
    invariant groups.values().sum(items => items.size) == at
    invariant every item: Item {
      groups.values().sum(items => items.count_of(item)) == sets_of.keys()[..at].count_of(item)
    }

    invariant every owners, items in groups {
      items.size > 0 and every item in items { sets_of.has(item) and sets_of[item] == owners }
    }

    invariant every done in 0..at {
      groups.get(sets_of.value_at(done)) is some(items) and items.has(sets_of.key_at(done))
    }

    groups.get_or_insert(sets_of.value_at(at), []).push(sets_of.key_at(at))
  }

  found = groups.map((owners, items) => Combination { sets: owners, items })
  prove every item, owners in sets_of {
    groups.position(owners) is some(at) and found[at].items.has(item)
  }

  found
}

// Returns, for each set, the positions of the combinations that it's in.
pub fn combinations_by_set<Item: Owned>(
  all: [Combination<Item>],
  set_count: Size,
) -> List<List<Size>> {
  claim result.size == set_count
  claim every at, combination in all {
    every set in 0..set_count {
      if combination.sets.has(set) { result[set].has(at) }
    }
  }

  var by_set = List.filled(set_count, List<Size>())
  for at, combination in all {
    for set in combination.sets { by_set[set].push(at) }
  }

  by_set
}

// Returns the sets that each item is in.
fn memberships<Item: Key + Copy + Owned>(sets: [NamedSet<Item>]) -> Map<Item, List<Int>> {
  claim result.size == distinct_items(sets).size()
  claim every item: Item {
    result.has(item) == any set in sets { set.items.has(item) }
  }

  claim every item, owners in result {
    every at, set in sets { owners.has(at) == set.items.has(item) }
  }

  var sets_of = Map<Item, List<Int>>()
  for number, set in sets {
    invariant every item: Item {
      sets_of.has(item) == any at in 0..number { sets[at].items.has(item) }
    }

    invariant every item, owners in sets_of {
      every at in 0..sets.size { owners.has(at) == (at < number and sets[at].items.has(item)) }
    }

    for done, item in set.items {
      invariant every other: Item {
        sets_of.has(other)
          == (set.items[..done].has(other) or any at in 0..number { sets[at].items.has(other) })
      }

      invariant every other, owners in sets_of {
        every at in 0..sets.size {
          owners.has(at)
            == if at == number {
              set.items[..done].has(other)
            } else {
              at < number and sets[at].items.has(other)
            }
        }
      }

      edit owners = sets_of.get_or_insert(item, [])
      if owners.last() != number { owners.push(number) }
    }
  }

  spec distinct = distinct_items(sets).keys()
  prove every item: Item { distinct_items(sets).has(item) == sets_of.has(item) }
  proof pigeonhole(sets_of.keys(), item => item, distinct)
  proof pigeonhole(distinct, item => item, sets_of.keys())
  sets_of
}
