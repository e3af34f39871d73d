// Helpers for the tests that fill a map with every key of a size.

import symmap { SymMap }
import symmap/group { Group }

// Lists every sequence of this many of the items.
pub fn sequences<Item: Copy + Owned>(items: [Item], size: Size) -> List<List<Item>> {
  var all: List<List<Item>> = [[]]
  for _ in 0..size {
    all = all.flat_map(start => items.map(item => start + [item]))
  }

  all
}

// Each key is its own value, so whichever form was written last, a key has to read back as itself.
pub fn count_entries<T: Key + Copy + Owned, K: Key + Ordered + Copy + Owned>(
  symmetries: Group<T>,
  take turn_key: fn(T, K) -> K,
  take turn_value: fn(T, K, K) -> K,
  keys: [K],
) -> Int {
  var map = SymMap.new(symmetries, turn_key, turn_value), forms = 0
  for key in keys { expect map.put(key, key) succeeds }
  for key in keys { expect map.get(key)?.value == key }
  map.each((key, _) => forms += map.get(key)?.form_count else panic("it was just visited"))
  expect forms == keys.size
  map.size()
}
