// What a map reads after a write, and when a write is refused.

part of proved

// Goes from a key to its smallest form, and back out to another form.
spec fn direct_way<V: Equal + Copy + Owned>(map: MapOf<V>, key: Int, form: Int) -> Int {
  back = map.group.inverse(map.canonical(form).reached_by[0])
  map.group.compose(map.canonical(key).reached_by[0], back)
}

// A lookup with a turned key finds the entry, the key that was written and a way from that to its
// own.
proof fn lookup_retraces_write<V: Equal + Copy + Owned>(map: MapOf<V>, key: Int, transform: Int) {
  spec form = map.turn_key(transform, key)
  spec home = map.canonical(key)

  require map.group.transforms.has(transform), map.key_obeys_laws(key), map.key_obeys_laws(form)

  claim map.canonical(form).key == home.key
  claim map.turn_key(map.group.inverse(home.reached_by[0]), home.key) == key
  claim map.turn_key(direct_way(map, key, form), key) == form

  related_keys_share_an_entry(map, key, form)
}

// The laws hold for this key and value, however they're turned.
pub spec fn is_lawful(map: IntMap, key: Int, value: Int) -> Bool {
  map.key_obeys_laws(key)
    and map.value_obeys_laws(key, value)
    and every transform in map.group.transforms {
      map.key_obeys_laws(map.turn_key(transform, key))
        and map.value_obeys_laws(
          map.turn_key(transform, key),
          map.turn_value(transform, key, value),
        )
    }
}

// `check_laws` tries one form of a key and its value, and that's enough for all the others.
pub proof fn one_form_is_enough(map: IntMap, key: Int, value: Int) {
  require map.key_obeys_laws(key), map.value_obeys_laws(key, value)
  claim is_lawful(map, key, value)
}

spec fn has_symmetries<V: Equal + Copy + Owned>(map: MapOf<V>, key: Int, value: V) -> Bool {
  every transform in map.group.transforms {
    if map.turn_key(transform, key) == key { map.turn_value(transform, key, value) == value }
  }
}

// `put` tries each way to the smallest form, followed by the first way back. Those are exactly the
// key's symmetries.
proof fn put_tries_each_symmetry<V: Equal + Copy + Owned>(map: MapOf<V>, key: Int, value: V) {
  spec ways = map.canonical(key).reached_by
  spec back = map.group.inverse(ways[0])

  require map.key_obeys_laws(key)

  claim every way in ways {
    map.group.transforms.has(map.group.compose(way, back))
      and map.turn_key(map.group.compose(way, back), key) == key
  }

  claim has_symmetries(map, key, value) == every way in ways {
    map.turn_value(map.group.compose(way, back), key, value) == value
  }

  prove every symmetry in map.group.transforms {
    if map.turn_key(symmetry, key) == key {
      any way in ways { map.group.compose(way, back) == symmetry }
    }
  } by {
    around = map.group.compose(symmetry, ways[0])

    // This is the way that gives this symmetry.
    prove ways.has(around) and map.group.compose(around, back) == symmetry
  }
}

// Two ways to one form differ by a symmetry of the key, so they agree on a value that has it.
proof fn ways_agree(map: IntMap, key: Int, value: Int, one: Int, other: Int) {
  require map.key_obeys_laws(key), map.value_obeys_laws(key, value), has_symmetries(map, key, value)
  require map.group.transforms.has(one), map.group.transforms.has(other)
  require map.turn_key(one, key) == map.turn_key(other, key)
  claim map.turn_value(one, key, value) == map.turn_value(other, key, value)

  symmetry = map.group.compose(one, map.group.inverse(other))
  prove map.group.compose(symmetry, other) == one
}

// After a write, reading with a turned key gives the value turned in the same way.
pub fn put_then_get_turned(edit map: IntMap, key: Int, value: Int, transform: Int) -> Int? {
  proved require map.group.transforms.has(transform) and is_lawful(map, key, value)
  claim if succeeds { result == map.turn_value(transform, key, value) }

  map.put(key, value)
  turned = map.turn_key(transform, key)
  proof {
    put_tries_each_symmetry(map, key, value)
    lookup_retraces_write(map, key, transform)
    ways_agree(map, key, value, direct_way(map, key, turned), transform)
  }

  map.get(turned)?.value
}

// After a write, a lookup's transformation turns the smallest form's value into the one that it
// gives.
pub fn put_then_get_smallest(edit map: IntMap, key: Int, value: Int, transform: Int) -> Int? {
  spec smallest = (old map).canonical(key).key

  proved require map.group.transforms.has(transform) and is_lawful(map, key, value)
  claim if succeeds {
    result is some(stored)
      and map.get(map.turn_key(transform, key)) is some(found)
      and found.value == map.turn_value(found.transform, smallest, stored)
  }

  map.put(key, value)
  proof {
    there = map.canonical(key).reached_by[0]
    put_tries_each_symmetry(map, key, value)
    lookup_retraces_write(map, key, there)
    lookup_retraces_write(map, key, transform)
    ways_agree(map, key, value, direct_way(map, key, smallest), there)
    ways_agree(map, key, value, direct_way(map, key, map.turn_key(transform, key)), transform)
  }

  map.get(map.canonical(key).key)?.value
}

// A write never changes what's read with an unrelated key.
pub fn put_then_get_unrelated(edit map: IntMap, key: Int, value: Int, other: Int) -> Int? {
  proved require map.key_obeys_laws(key) and map.key_obeys_laws(other)
  proved require every transform in map.group.transforms { map.turn_key(transform, key) != other }
  claim if succeeds { result == (old map).get(other)?.value }

  proof related_keys_share_an_entry(map, key, other)
  map.put(key, value)
  map.get(other)?.value
}

// The rest ask nothing of `turn_value`.

// Reading or removing with the key that was written gives the very value that was written.
pub fn put_then_read_back(edit map: FloatMap, key: Int, value: F64) -> (F64?, F64?) {
  claim if succeeds {
    identical(result.0, some(value)) and identical(result.1, some(value))
  }

  map.put(key, value)
  got = map.get(key)?.value
  (got, map.remove(key))
}

// Reading with another form of the key gives the written value turned once, by a transformation
// that leads to that form. If the key has no symmetry, there's only one.
pub fn put_then_get_other_form(edit map: FloatMap, key: Int, value: F64, transform: Int) -> F64? {
  spec form = (old map).turn_key(transform, key)

  proved require map.group.transforms.has(transform) and form != key
  proved require map.key_obeys_laws(key) and map.key_obeys_laws(form)
  claim if succeeds {
    any way in map.group.transforms {
      map.turn_key(way, key) == form and identical(result, some(map.turn_value(way, key, value)))
    }
  }

  claim if succeeds and has_no_symmetry(map, key) {
    identical(result, some(map.turn_value(transform, key, value)))
  }

  map.put(key, value)
  proof {
    lookup_retraces_write(map, key, transform)
    direct = direct_way(map, key, form)
    prove map.group.transforms.has(direct)
    prove map.turn_key(map.group.compose(direct, map.group.inverse(transform)), key) == key
  }

  map.get(map.turn_key(transform, key))?.value
}

pub spec fn has_no_symmetry(map: FloatMap, key: Int) -> Bool {
  every transform in map.group.transforms {
    transform == map.group.identity or map.turn_key(transform, key) != key
  }
}

// A value is refused exactly when it's a NaN or lacks a symmetry of its key, and the refusal names
// one that it lacks.
pub fn put_any_value(edit map: FloatMap, key: Int, value: F64) {
  proved require map.key_obeys_laws(key)
  claim fails
    == (value.is_nan() or any transform in map.group.transforms {
      map.turn_key(transform, key) == key and map.turn_value(transform, key, value) != value
    })

  claim (fails :not_equal_to_itself) == value.is_nan()
  claim if fails :lacks_symmetry(named) {
    map.group.transforms.has(named)
      and map.turn_key(named, key) == key
      and map.turn_value(named, key, value) != value
  }

  proof put_tries_each_symmetry(map, key, value)
  map.put(key, value)
}
