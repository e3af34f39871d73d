// Rules about several calls, most of which follow when `turn_key` and `turn_value` obey the laws.
// This file is only here for its proofs, and the package's users can't import it.

import ./grid { Cell, Grid }
import ./pair { Pair }
import ./symmap { Found, SymMap }

// The types are fixed, but the group and the two functions can be any at all.
pub type MapOf<V: Equal + Copy + Owned> = SymMap<Int, Int, V>
pub type AnyMap = MapOf<Int>

// Two keys share an entry exactly when some transformation turns one into the other.
pub proof fn related_keys_share_an_entry<V: Equal + Copy + Owned>(
  map: MapOf<V>,
  one: Int,
  other: Int,
) {
  require map.key_obeys_laws(one), map.key_obeys_laws(other)
  claim (map.canonical(one).key == map.canonical(other).key)
    == any transform in map.group.transforms { map.turn_key(transform, one) == other }

  from_one = map.canonical(one).reached_by[0]
  from_other = map.canonical(other).reached_by[0]
  prove every transform in map.group.transforms {
    if map.turn_key(transform, one) == other { map.canonical(one).key == map.canonical(other).key }
  } by {
    back = map.group.inverse(transform)
    prove map.turn_key(back, other) == one
    prove map.turn_key(map.group.compose(transform, from_other), one) == map.canonical(other).key
    prove map.turn_key(map.group.compose(back, from_one), other) == map.canonical(one).key
  }

  if map.canonical(one).key == map.canonical(other).key {
    prove map.turn_key(map.group.compose(from_one, map.group.inverse(from_other)), one) == other
  }
}

// Goes from a key to its smallest form, and back out to another form.
spec fn direct_way<V: Equal + Copy + Owned>(map: MapOf<V>, key: Int, form: Int) -> Int {
  back = map.group.inverse(map.canonical(form).reached_by[0])
  map.group.compose(map.canonical(key).reached_by[0], back)
}

// A lookup with a turned key finds the entry, the key that was written and a way from that to its
// own.
proof fn lookup_retraces_write<V: Equal + Copy + Owned>(map: MapOf<V>, key: Int, transform: Int) {
  spec form = map.turn_key(transform, key)
  spec home = map.canonical(key)

  require map.group.transforms.has(transform), map.key_obeys_laws(key), map.key_obeys_laws(form)

  claim map.canonical(form).key == home.key
  claim map.turn_key(map.group.inverse(home.reached_by[0]), home.key) == key
  claim map.turn_key(direct_way(map, key, form), key) == form

  related_keys_share_an_entry(map, key, form)
}

// The laws hold for this key and value, however they're turned.
pub spec fn is_lawful(map: AnyMap, key: Int, value: Int) -> Bool {
  map.key_obeys_laws(key)
    and map.value_obeys_laws(key, value)
    and every transform in map.group.transforms {
      map.key_obeys_laws(map.turn_key(transform, key))
        and map.value_obeys_laws(
          map.turn_key(transform, key),
          map.turn_value(transform, key, value),
        )
    }
}

// `check_laws` tries one form of a key and its value, and that's enough for all the others.
pub proof fn one_form_is_enough(map: AnyMap, key: Int, value: Int) {
  require map.key_obeys_laws(key), map.value_obeys_laws(key, value)
  claim is_lawful(map, key, value)
}

spec fn has_symmetries<V: Equal + Copy + Owned>(map: MapOf<V>, key: Int, value: V) -> Bool {
  every transform in map.group.transforms {
    if map.turn_key(transform, key) == key { map.turn_value(transform, key, value) == value }
  }
}

// `put` tries each way to the smallest form, followed by the first way back. Those are exactly the
// key's symmetries.
proof fn put_tries_each_symmetry<V: Equal + Copy + Owned>(map: MapOf<V>, key: Int, value: V) {
  spec ways = map.canonical(key).reached_by
  spec back = map.group.inverse(ways[0])

  require map.key_obeys_laws(key)

  claim every way in ways {
    map.group.transforms.has(map.group.compose(way, back))
      and map.turn_key(map.group.compose(way, back), key) == key
  }

  claim has_symmetries(map, key, value) == every way in ways {
    map.turn_value(map.group.compose(way, back), key, value) == value
  }

  prove every symmetry in map.group.transforms {
    if map.turn_key(symmetry, key) == key {
      any way in ways { map.group.compose(way, back) == symmetry }
    }
  } by {
    around = map.group.compose(symmetry, ways[0])
    prove map.group.transforms.has(ways[0]) and map.group.transforms.has(around)

    // This is the way that gives this symmetry.
    prove ways.has(around) and map.group.compose(around, back) == symmetry
  }
}

// Two ways to one form differ by a symmetry of the key, so they agree on a value that has it.
proof fn ways_agree(map: AnyMap, key: Int, value: Int, one: Int, other: Int) {
  require map.key_obeys_laws(key), map.value_obeys_laws(key, value), has_symmetries(map, key, value)
  require map.group.transforms.has(one), map.group.transforms.has(other)
  require map.turn_key(one, key) == map.turn_key(other, key)
  claim map.turn_value(one, key, value) == map.turn_value(other, key, value)

  symmetry = map.group.compose(one, map.group.inverse(other))
  prove map.group.compose(symmetry, other) == one
}

// After a write, reading with a turned key gives the value turned in the same way.
pub fn put_then_get_turned(edit map: AnyMap, key: Int, value: Int, transform: Int) -> Int? {
  proved require map.group.transforms.has(transform) and is_lawful(map, key, value)
  claim if succeeds { result == map.turn_value(transform, key, value) }

  map.put(key, value)
  turned = map.turn_key(transform, key)
  proof {
    put_tries_each_symmetry(map, key, value)
    lookup_retraces_write(map, key, transform)
    ways_agree(map, key, value, direct_way(map, key, turned), transform)
  }

  map.get(turned)?.value
}

// After a write, a lookup's transformation turns the smallest form's value into the one that it
// gives.
pub fn put_then_get_smallest(edit map: AnyMap, key: Int, value: Int, transform: Int) -> Int? {
  spec smallest = (old map).canonical(key).key

  proved require map.group.transforms.has(transform) and is_lawful(map, key, value)
  claim if succeeds {
    result is some(stored)
      and map.get(map.turn_key(transform, key)) is some(found)
      and found.value == map.turn_value(found.transform, smallest, stored)
  }

  map.put(key, value)
  proof {
    there = map.canonical(key).reached_by[0]
    put_tries_each_symmetry(map, key, value)
    lookup_retraces_write(map, key, there)
    lookup_retraces_write(map, key, transform)
    ways_agree(map, key, value, direct_way(map, key, smallest), there)
    ways_agree(map, key, value, direct_way(map, key, map.turn_key(transform, key)), transform)
  }

  map.get(map.canonical(key).key)?.value
}

// A write never changes what's read with an unrelated key.
pub fn put_then_get_unrelated(edit map: AnyMap, key: Int, value: Int, other: Int) -> Int? {
  proved require map.key_obeys_laws(key) and map.key_obeys_laws(other)
  proved require every transform in map.group.transforms { map.turn_key(transform, key) != other }
  claim if succeeds { result == (old map).get(other)?.value }

  proof related_keys_share_an_entry(map, key, other)
  map.put(key, value)
  map.get(other)?.value
}

// The next three rules ask nothing of `turn_value`. Their values are floats, since those can be
// equal without being identical, or not equal to themselves.
pub type FloatMap = MapOf<F64>

// Reading or removing with the key that was written gives the very value that was written.
pub fn put_then_read_back(edit map: FloatMap, key: Int, value: F64) -> (F64?, F64?) {
  claim if succeeds {
    identical(result.0, some(value)) and identical(result.1, some(value))
  }

  map.put(key, value)
  got = map.get(key)?.value
  (got, map.remove(key))
}

// Reading with another form of the key gives the written value turned once, by a transformation
// that leads to that form. If the key has no symmetry, there's only one.
pub fn put_then_get_other_form(edit map: FloatMap, key: Int, value: F64, transform: Int) -> F64? {
  spec form = (old map).turn_key(transform, key)

  proved require map.group.transforms.has(transform) and form != key
  proved require map.key_obeys_laws(key) and map.key_obeys_laws(form)
  claim if succeeds {
    any way in map.group.transforms {
      map.turn_key(way, key) == form and identical(result, some(map.turn_value(way, key, value)))
    }
  }

  claim if succeeds and has_no_symmetry(map, key) {
    identical(result, some(map.turn_value(transform, key, value)))
  }

  map.put(key, value)
  proof {
    lookup_retraces_write(map, key, transform)
    direct = direct_way(map, key, form)
    prove map.group.transforms.has(direct)
    prove map.turn_key(map.group.compose(direct, map.group.inverse(transform)), key) == key
  }

  map.get(map.turn_key(transform, key))?.value
}

pub spec fn has_no_symmetry(map: FloatMap, key: Int) -> Bool {
  every transform in map.group.transforms {
    transform == map.group.identity or map.turn_key(transform, key) != key
  }
}

// A value is refused exactly when it's a NaN or lacks a symmetry of its key, and the refusal names
// one that it lacks.
pub fn put_any_value(edit map: FloatMap, key: Int, value: F64) {
  proved require map.key_obeys_laws(key)
  claim fails
    == (value.is_nan() or any transform in map.group.transforms {
      map.turn_key(transform, key) == key and map.turn_value(transform, key, value) != value
    })

  claim (fails :not_equal_to_itself) == value.is_nan()
  claim if fails :lacks_symmetry(named) {
    map.group.transforms.has(named)
      and map.turn_key(named, key) == key
      and map.turn_value(named, key, value) != value
  }

  proof put_tries_each_symmetry(map, key, value)
  map.put(key, value)
}

// However the other map turns, a key whose entry a merge doesn't replace reads as it did before.
pub fn merge_then_get_unrelated(edit map: FloatMap, other: FloatMap, key: Int) -> Found<Int, F64>? {
  proved require not map.is_incoming(other, map.canonical(key).key)
  claim if succeeds { identical(result, (old map).get(key)) }

  map.merge(other)
  map.get(key)
}

// The part turns just as the book does, which would file each of its entries alike. That's so while
// it's empty, and the next three rules show that it stays so.
pub spec fn fits(part: FloatMap, book: FloatMap) -> Bool {
  identical(part.group, book.group)
    and identical(part.turn_key, book.turn_key)
    and identical(part.turn_value, book.turn_value)
    and book.would_file_alike(part)
}

pub fn put_still_fits(edit part: FloatMap, book: FloatMap, key: Int, value: F64) {
  proved require fits(part, book) and part.key_obeys_laws(key)
  claim fits(part, book)

  part.put(key, value)
}

pub fn remove_still_fits(edit part: FloatMap, book: FloatMap, key: Int) {
  proved require fits(part, book)
  claim fits(part, book)

  part.remove(key)
}

pub fn merge_still_fits(edit part: FloatMap, book: FloatMap, other: FloatMap) {
  proved require fits(part, book) and fits(other, book)
  claim fits(part, book)

  part.merge(other)
}

// After a merge, a key reads exactly as it does in the part, or else as it did before.
pub fn merge_then_get(edit book: FloatMap, part: FloatMap, key: Int) -> Found<Int, F64>? {
  proved require fits(part, book)
  claim succeeds
  claim if succeeds {
    identical(result, if part.has(key) { part.get(key) } else { (old book).get(key) })
  }

  book.merge(part)
  book.get(key)
}

// Merging the same part a second time brings nothing new.
pub fn merge_twice(edit book: FloatMap, part: FloatMap) -> Size {
  proved require fits(part, book)
  claim succeeds and result == 0

  book.merge(part)
  book.merge(part)
}

// A lookup's count is the number of distinct forms that its key has.
pub proof fn form_count_is_exact(map: AnyMap, key: Int, forms: List<Int>) {
  require are_forms_of(map, key, forms),
    map.key_obeys_laws(key),
    every form in forms { map.key_obeys_laws(form) }
  claim if map.get(key) is some(found) { found.form_count == distinct_count(forms) }

  home = map.canonical(key)
  ways = home.reached_by.size
  smallest_form_count(map, key, forms)
  prove every form in forms { forms.count_of(form) == ways } by {
    if forms.find(form) is some(at) {
      related_keys_share_an_entry(map, key, form)
      there = map.canonical(form).reached_by[0]

      // This form and the smallest can each be turned into the other.
      prove map.turn_key(there, form) == home.key
        and map.turn_key(map.group.inverse(there), home.key) == form
      turned_form_is_as_common(map, key, forms, form, there)

      // The same holds the other way, so this form is exactly as common as the smallest.
      turned_form_is_as_common(map, key, forms, home.key, map.group.inverse(there))
    }
  }

  equal_shares(forms, ways)
}

// The list has what each transformation turns the key into, in the group's order.
pub spec fn are_forms_of(map: AnyMap, key: Int, forms: List<Int>) -> Bool {
  forms.size == map.group.transforms.size
    and every at, transform in map.group.transforms { forms[at] == map.turn_key(transform, key) }
}

pub spec fn distinct_count(items: [Int]) -> Int {
  decreases items.size

  if items.size == 0 { return 0 }
  1 + distinct_count(items[1..].filter(item => item != items[0]))
}

spec fn positions_of(items: [Int], item: Int) -> [Int] {
  claim result.size == items.count_of(item) and result.all_distinct(at => at)
  claim every at in result { 0 <= at < items.size and items[at] == item }
  claim every at in 0..items.size {
    if items[at] == item { result.has(at) }
  }

  if items.size == 0 { return [] }
  last = items.size - 1
  if items[last] == item {
    positions_of(items[..last], item) + [last]
  } else {
    positions_of(items[..last], item)
  }
}

proof fn smallest_form_count(map: AnyMap, key: Int, forms: List<Int>) {
  require are_forms_of(map, key, forms)
  claim forms.count_of(map.canonical(key).key) == map.canonical(key).reached_by.size

  home = map.canonical(key)
  transforms = map.group.transforms
  positions = positions_of(forms, home.key)
  pigeonhole(positions, at => transforms.get(at) else 0, home.reached_by)
  pigeonhole(home.reached_by, transform => transforms.find(transform) else -1, positions)
}

// Following each way to one form by the same transformation gives as many ways to another.
proof fn turned_form_is_as_common(
  map: AnyMap,
  key: Int,
  forms: List<Int>,
  form: Int,
  transform: Int,
) {
  require are_forms_of(map, key, forms),
    map.key_obeys_laws(key),
    map.group.transforms.has(transform)
  claim forms.count_of(form) <= forms.count_of(map.turn_key(transform, form))

  transforms = map.group.transforms
  pigeonhole(
    positions_of(forms, form),
    at => transforms.find(map.group.compose(transforms.get(at) else transform, transform)) else -1,
    positions_of(forms, map.turn_key(transform, form)),
  )
}

proof fn equal_shares(items: [Int], share: Int) {
  require every item in items { items.count_of(item) == share }
  decreases items.size
  claim items.size == share * distinct_count(items)

  if items.size > 0 {
    rest = items[1..].filter(item => item != items[0])
    prove every item in rest { rest.count_of(item) == share }
    equal_shares(rest, share)
  }
}

// Writing one cell of a grid changes no other, so no two cells ever share an item.
pub fn write_then_read(edit board: Grid<Int>, written: Cell, item: Int, asked: Cell) -> Int {
  claim result == if asked == written { item } else { (old board).at(asked) }

  board.at(written) = item
  board.at(asked)
}

// Turning this key and value by one map's transformation and by the other's gives the same result
// in either order.
pub spec fn commute(firsts: AnyMap, seconds: AnyMap, key: Int, value: Int) -> Bool {
  every first in firsts.group.transforms {
    every second in seconds.group.transforms {
      seconds.turn_key(second, firsts.turn_key(first, key))
          == firsts.turn_key(first, seconds.turn_key(second, key))
        and seconds.turn_value(
          second,
          firsts.turn_key(first, key),
          firsts.turn_value(first, key, value),
        )
          == firsts.turn_value(
            first,
            seconds.turn_key(second, key),
            seconds.turn_value(second, key, value),
          )
    }
  }
}

// If both halves obey the laws, and their order makes no difference, the pair obeys the laws. Each
// half is given as a map, for its group and its two functions.
pub fn pair_lawful(
  firsts: AnyMap,
  seconds: AnyMap,
  max_size: Size,
  key: Int,
  value: Int,
) -> SymMap<Pair<Int, Int>, Int, Int> {
  proved require firsts.key_obeys_laws(key) and firsts.value_obeys_laws(key, value)
  proved require every first in firsts.group.transforms {
    (form, turned) = (firsts.turn_key(first, key), firsts.turn_value(first, key, value))
    seconds.key_obeys_laws(form)
      and seconds.value_obeys_laws(form, turned)
      and commute(firsts, seconds, form, turned)
  }

  claim if succeeds {
    result.key_obeys_laws(key) and result.value_obeys_laws(key, value)
  }

  paired = SymMap<Pair<Int, Int>, Int, Int>.new(
    pair.of(firsts.group, seconds.group, max_size),
    pair.turn(_, _, firsts.turn_key, seconds.turn_key),
    pair.turn_value(_, _, _, firsts.turn_key, firsts.turn_value, seconds.turn_value),
  )
  prove every earlier in paired.group.transforms {
    every later in paired.group.transforms {
      both = paired.group.compose(earlier, later)
      form = paired.turn_key(earlier, key)
      paired.turn_key(later, form) == paired.turn_key(both, key)
        and paired.turn_value(later, form, paired.turn_value(earlier, key, value))
          == paired.turn_value(both, key, value)
    }
  } by {
    first = firsts.group.compose(earlier.first, later.first)
    second = seconds.group.compose(earlier.second, later.second)
    prove firsts.group.transforms.has(earlier.first) and firsts.group.transforms.has(later.first)
    prove seconds.group.transforms.has(earlier.second)
      and seconds.group.transforms.has(later.second)
    prove firsts.group.transforms.has(first)
    prove paired.group.compose(earlier, later) == Pair { first, second }
  }

  paired
}
