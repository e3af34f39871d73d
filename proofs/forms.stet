// A key's forms share one entry, and a lookup counts them exactly, if `turn_key` obeys the laws.

part of proved

// Two keys share an entry exactly when some transformation turns one into the other.
pub proof fn related_keys_share_an_entry<V: Equal + Copy + Owned>(
  map: MapOf<V>,
  one: Int,
  other: Int,
) {
  require map.key_obeys_laws(one), map.key_obeys_laws(other)
  claim (map.canonical(one).key == map.canonical(other).key)
    == any transform in map.group.transforms { map.turn_key(transform, one) == other }

  from_one = map.canonical(one).reached_by[0]
  from_other = map.canonical(other).reached_by[0]
  prove every transform in map.group.transforms {
    if map.turn_key(transform, one) == other { map.canonical(one).key == map.canonical(other).key }
  } by {
    back = map.group.inverse(transform)
    prove map.turn_key(back, other) == one
    prove map.turn_key(map.group.compose(transform, from_other), one) == map.canonical(other).key
    prove map.turn_key(map.group.compose(back, from_one), other) == map.canonical(one).key
  }

  if map.canonical(one).key == map.canonical(other).key {
    prove map.turn_key(map.group.compose(from_one, map.group.inverse(from_other)), one) == other
  }
}

// A lookup's count is the number of distinct forms that its key has.
pub proof fn form_count_is_exact(map: IntMap, key: Int, forms: List<Int>) {
  require are_forms_of(map, key, forms),
    map.key_obeys_laws(key),
    every form in forms { map.key_obeys_laws(form) }
  claim if map.get(key) is some(found) { found.form_count == distinct_count(forms) }

  home = map.canonical(key)
  ways = home.reached_by.size
  smallest_form_count(map, key, forms)
  prove every form in forms { forms.count_of(form) == ways } by {
    if forms.find(form) is some(at) {
      related_keys_share_an_entry(map, key, form)
      there = map.canonical(form).reached_by[0]

      // This form and the smallest can each be turned into the other.
      prove map.turn_key(there, form) == home.key
        and map.turn_key(map.group.inverse(there), home.key) == form
      turned_form_is_as_common(map, key, forms, form, there)

      // The same holds the other way, so this form is exactly as common as the smallest.
      turned_form_is_as_common(map, key, forms, home.key, map.group.inverse(there))
    }
  }

  equal_shares(forms, ways)
}

// The list has what each transformation turns the key into, in the group's order.
pub spec fn are_forms_of(map: IntMap, key: Int, forms: List<Int>) -> Bool {
  forms.size == map.group.transforms.size
    and every at, transform in map.group.transforms { forms[at] == map.turn_key(transform, key) }
}

pub spec fn distinct_count(items: [Int]) -> Int {
  decreases items.size

  if items.size == 0 { return 0 }
  1 + distinct_count(items[1..].filter(item => item != items[0]))
}

spec fn positions_of(items: [Int], item: Int) -> [Int] {
  claim result.size == items.count_of(item) and result.all_distinct(at => at)
  claim every at in result { 0 <= at < items.size and items[at] == item }
  claim every at in 0..items.size {
    if items[at] == item { result.has(at) }
  }

  if items.size == 0 { return [] }
  last = items.size - 1
  if items[last] == item {
    positions_of(items[..last], item) + [last]
  } else {
    positions_of(items[..last], item)
  }
}

proof fn smallest_form_count(map: IntMap, key: Int, forms: List<Int>) {
  require are_forms_of(map, key, forms)
  claim forms.count_of(map.canonical(key).key) == map.canonical(key).reached_by.size

  home = map.canonical(key)
  transforms = map.group.transforms
  positions = positions_of(forms, home.key)
  pigeonhole(positions, at => transforms.get(at) else 0, home.reached_by)
  pigeonhole(home.reached_by, transform => transforms.find(transform) else -1, positions)
}

// Following each way to one form by the same transformation gives as many ways to another.
proof fn turned_form_is_as_common(
  map: IntMap,
  key: Int,
  forms: List<Int>,
  form: Int,
  transform: Int,
) {
  require are_forms_of(map, key, forms),
    map.key_obeys_laws(key),
    map.group.transforms.has(transform)
  claim forms.count_of(form) <= forms.count_of(map.turn_key(transform, form))

  transforms = map.group.transforms
  pigeonhole(
    positions_of(forms, form),
    at => transforms.find(map.group.compose(transforms.get(at) else transform, transform)) else -1,
    positions_of(forms, map.turn_key(transform, form)),
  )
}

proof fn equal_shares(items: [Int], share: Int) {
  require every item in items { items.count_of(item) == share }
  decreases items.size
  claim items.size == share * distinct_count(items)

  if items.size > 0 {
    rest = items[1..].filter(item => item != items[0])
    prove every item in rest { rest.count_of(item) == share }
    equal_shares(rest, share)
  }
}
