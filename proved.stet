// What follows when `turn_key` and `turn_value` obey the laws. This file is only here for its
// proofs, and the package's users can't import it.

import ./symmap { SymMap }

// The types are fixed, but the group and the two functions can be any at all.
pub type AnyMap = SymMap<Int, Int, Int>

// Two keys share an entry exactly when some transformation turns one into the other.
pub proof fn related_keys_share_an_entry(map: AnyMap, one: Int, other: Int) {
  require map.key_obeys_laws(one), map.key_obeys_laws(other)
  claim (map.canonical(one).key == map.canonical(other).key)
    == any transform in map.group.transforms { map.turn_key(transform, one) == other }

  from_one = map.canonical(one).reached_by[0]
  from_other = map.canonical(other).reached_by[0]
  prove every transform in map.group.transforms {
    if map.turn_key(transform, one) == other { map.canonical(one).key == map.canonical(other).key }
  } by {
    back = map.group.inverse(transform)
    prove map.turn_key(back, other) == one
    prove map.turn_key(map.group.compose(transform, from_other), one) == map.canonical(other).key
    prove map.turn_key(map.group.compose(back, from_one), other) == map.canonical(one).key
  }

  if map.canonical(one).key == map.canonical(other).key {
    prove map.turn_key(map.group.compose(from_one, map.group.inverse(from_other)), one) == other
  }
}

// The laws hold for this key and value, however they're turned.
pub spec fn is_lawful(map: AnyMap, key: Int, value: Int) -> Bool {
  map.key_obeys_laws(key)
    and map.value_obeys_laws(key, value)
    and every transform in map.group.transforms {
      map.key_obeys_laws(map.turn_key(transform, key))
        and map.value_obeys_laws(
          map.turn_key(transform, key),
          map.turn_value(transform, key, value),
        )
    }
}

// After a write, reading with a turned key gives the value turned in the same way.
pub fn put_then_get_turned(edit map: AnyMap, key: Int, value: Int, transform: Int) -> Int? {
  proved require map.group.transforms.has(transform) and is_lawful(map, key, value)
  claim if succeeds { result == map.turn_value(transform, key, value) }

  map.put(key, value)
  turned = map.turn_key(transform, key)
  proof {
    prove map.key_obeys_laws(key) and map.key_obeys_laws(turned)
    related_keys_share_an_entry(map, key, turned)
    there = map.canonical(turned).reached_by[0]
    prove map.canonical(key).key == map.canonical(turned).key
    prove map.canonical(key).reached_by.has(map.group.compose(transform, there))
  }

  map.get(turned)?.value
}

// A value is refused exactly when it lacks a symmetry of its key.
pub fn put_lawful(edit map: AnyMap, key: Int, value: Int) {
  proved require is_lawful(map, key, value)
  claim fails == any transform in map.group.transforms {
    map.turn_key(transform, key) == key and map.turn_value(transform, key, value) != value
  }

  proof {
    home = map.canonical(key)
    there = home.reached_by[0]
    back = map.group.inverse(there)
    stored = map.turn_value(there, key, value)
    prove map.turn_value(back, home.key, stored) == value
    prove every transform in map.group.transforms {
      if map.turn_key(transform, key) == key {
        home.reached_by.has(map.group.compose(transform, there))
          and map.turn_value(
            back,
            home.key,
            map.turn_value(map.group.compose(transform, there), key, value),
          ) == map.turn_value(transform, key, value)
      }
    }

    prove every other in home.reached_by {
      map.turn_key(map.group.compose(other, back), key) == key
        and map.turn_value(
          map.group.inverse(back),
          key,
          map.turn_value(map.group.compose(other, back), key, value),
        ) == map.turn_value(other, key, value)
    }
  }

  map.put(key, value)
}
