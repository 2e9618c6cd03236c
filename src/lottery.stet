// Draws lots among combinations of one size, for when only some of them can be shown.
//
// A lot is a hash of the names of the combination's sets. So it's the same on every call, and
// neither the order of the sets nor that of their items has a say.

import fnv
import random

pub type Lottery { tickets: List<u64> }  // One for each set.

pub fn Lottery.new(names: [Str]) -> Lottery {
  // Sets with the same name still need different tickets, or their combinations would tie again.
  var uses = Map<u64, Int>(), tickets = List<u64>()
  for name in names {
    hash = fnv.hash_64(name.bytes)
    edit earlier = uses.get_or_insert(hash, 0)
    tickets.push(random.stream(hash, earlier).next())
    earlier += 1
  }

  Lottery { tickets }
}

// The lowest lot is shown first.
pub fn Lottery.lot(self, sets: [Int]) -> u64 {
  var sum = u64(0)
  for set in sets { sum = sum +% @tickets[set] }

  // The lowest sums would have sets in common far more often than chance allows.
  random.new(sum).next()
}
