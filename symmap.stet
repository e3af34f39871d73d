// A map that treats rotated, reflected or otherwise transformed keys as one entry, and returns the
// stored value turned to match the way that it was asked for.

pub module

part merge_steps

import ./group { Group }

// Maps keys of type K to values of type V, up to a group of transformations of type T.
pub type SymMap<T: Key + Copy + Owned, K: Key + Ordered + Copy + Owned, V: Equal + Copy + Owned> {
  pub readonly group: Group<T>,
  pub readonly turn_key: fn(T, K) -> K,
  pub readonly turn_value: fn(T, K, V) -> V,
  // Each key is in its smallest form.
  filed: Map<K, Entry<V>>,
}
  claim every _, entry in @filed { entry.way_at < @group.transforms.size }

// A value is kept as it was written, since turning it there and back might round it.
data Entry<V> {
  value: V,
  // Where the group lists a transformation that turns the written key into its smallest form. This
  // is an index because a transformation, such as a shuffle, can be as large as a key.
  way_at: Size,
}

// The answer to a lookup.
pub data Found<T, V> {
  // The stored value, in the orientation of the key that was asked for.
  value: V,
  // Turns the stored key into the one that was asked for, and the stored value into `value`,
  // apart from any rounding.
  transform: T,
  // How many distinct forms the key has, counting itself.
  form_count: Int,
}

// Where a key is filed.
pub data Canonical<T, K> {
  // The smallest form of the key.
  key: K,
  // Each transformation that turns the given key into that form, in the group's order. A symmetric
  // key has several.
  reached_by: List<T>,
}

pub type PutError<T> =
  // This transformation leaves the key as it is, but changes the value.
  | lacks_symmetry(T)
  // The value holds something like a NaN, so there's no telling which symmetries it has.
  | not_equal_to_itself

PutError<T: Shown> is Shown {
  fn text(self) -> Text {
    match self {
      :lacks_symmetry(transform) => "{transform} leaves the key as it is, but changes the value"
      :not_equal_to_itself => "the value isn't equal to itself, so its symmetry can't be judged"
    }
  }
}

// How `turn_key` or `turn_value` disagrees with the group.
pub type BrokenLaw<T> =
  | identity_changes_key
  | identity_changes_value
  // Doing these two in order isn't the same as doing what the group composes them into.
  | key_composes_wrongly(T, T)
  | value_composes_wrongly(T, T)

BrokenLaw<T: Shown> is Shown {
  fn text(self) -> Text {
    match self {
      :identity_changes_key => "the identity changes the key"
      :identity_changes_value => "the identity changes the value"
      :key_composes_wrongly(first, second) => "turn_key disagrees with compose({first}, {second})"
      :value_composes_wrongly(first, second) =>
        "turn_value disagrees with compose({first}, {second})"
    }
  }
}

// Makes an empty map. `turn_value` is also given the value's key, as it was before the
// transformation, since where a move ends up may depend on the size of its board. Both
// functions have to obey the laws that `check_laws` tries.
pub fn SymMap.new(
  take group: Group<T>,
  take turn_key: fn(T, K) -> K,
  take turn_value: fn(T, K, V) -> V,
) -> SymMap<T, K, V> {
  SymMap { group, turn_key, turn_value, filed: Map() }
}

// The `turn_value` for values that have no orientation, such as scores and names.
pub fn unchanged<T, K, V: Copy + Owned>(_transform: T, _key: K, value: V) -> V { value }

// Makes a `turn_value` for values that turn in the same way whatever their key is, as in
// `as_value(grid.turn_direction)`. It takes the turning for an item, or any `turn_key`.
pub fn as_value<T, K, V: Owned>(take turn: fn(T, V) -> V) -> fn(T, K, V) -> V {
  turn_ignoring_key(_, _, _, turn)
}

fn turn_ignoring_key<T, K, V: Owned>(transform: T, _key: K, value: V, turn: fn(T, V) -> V) -> V {
  turn(transform, value)
}

// The number of entries. All the forms of a key count as one.
pub fn SymMap.size(self) -> Size { @filed.size }

// Finds the smallest form of a key, whether or not the map has it.
pub fn SymMap.canonical(self, key: K) -> Canonical<T, K> {
  claim every transform in @group.transforms { result.key <= @turn_key(transform, key) }
  claim result.reached_by.size > 0 and result.reached_by.all_distinct(transform => transform)
  claim every transform in result.reached_by {
    @group.transforms.has(transform) and @turn_key(transform, key) == result.key
  }

  claim every transform in @group.transforms {
    if @turn_key(transform, key) == result.key { result.reached_by.has(transform) }
  }

  // The way that's listed first is also the first in the group's order.
  claim every at, transform in @group.transforms {
    if @turn_key(transform, key) == result.key {
      @group.transforms[..at + 1].has(result.reached_by[0])
    }
  }

  first = @group.transforms[0]
  var smallest = @turn_key(first, key), reached_by: List<T> = [first]
  for at in 1..@group.transforms.size {
    spec tried = @group.transforms[..at]

    invariant every earlier in tried { smallest <= @turn_key(earlier, key) }
    invariant reached_by.size > 0 and reached_by.all_distinct(earlier => earlier)
    invariant every earlier in reached_by {
      tried.has(earlier) and @turn_key(earlier, key) == smallest
    }

    invariant every earlier in tried {
      if @turn_key(earlier, key) == smallest { reached_by.has(earlier) }
    }

    invariant every place, earlier in tried {
      if @turn_key(earlier, key) == smallest { @group.transforms[..place + 1].has(reached_by[0]) }
    }

    transform = @group.transforms[at]
    form = @turn_key(transform, key)
    if form < smallest {
      smallest = form
      reached_by.clear()
      reached_by.push(transform)
    } else if form == smallest {
      reached_by.push(transform)
    }
  }

  Canonical { key: smallest, reached_by }
}

// Stores a value that's in the same orientation as `key`, in place of any that was stored for a
// form of that key. A refusal leaves the map as it was.
pub fn SymMap.put(edit self, key: K, value: V) fails PutError<T> {
  claim if succeeds { @get(key) is some(found) and identical(found.value, value) }
  claim (fails :not_equal_to_itself) == (value != value)
  claim if fails { identical(self, old self) }
  claim if succeeds {
    @size() == (old self).size() + if (old self).has(key) { 0 } else { 1 }
  }

  // Only the entry under the key's smallest form changes.
  claim identical(self, SymMap { ..old self, filed: @filed })
  claim every other: K {
    other == (old self).canonical(key).key or identical(@filed.get(other), (old @filed).get(other))
  }

  (smallest, entry) = @prepare_write(key, value)
  @filed.put(smallest, entry)
}

// Finds the entry for any form of this key, and turns its value to match.
pub fn SymMap.get(self, key: K) -> Found<T, V>? {
  claim (result is not none) == @filed.has(@canonical(key).key)
  claim if result is some(found) and @key_obeys_laws(key) {
    @turn_key(found.transform, @canonical(key).key) == key
  }

  // A symmetric key has several ways to its smallest form, and this undoes the first.
  claim if result is some(found) {
    @group.transforms.has(found.transform)
      and @group.compose(@canonical(key).reached_by[0], found.transform) == @group.identity
  }

  home = @canonical(key)
  entry = try @filed.get(home.key)
  back = @group.inverse(home.reached_by[0])
  Found {
    value: @value_for(entry, home.key, back, key),
    transform: back,
    // Each form is reached by as many transformations as the smallest one is.
    form_count: @group.transforms.size / home.reached_by.size,
  }
}

pub fn SymMap.has(self, key: K) -> Bool {
  claim if @get(key) returns found { result == (found is not none) }

  @filed.has(@canonical(key).key)
}

// Removes the entry for every form of this key, and returns its value, turned to match the key.
pub fn SymMap.remove(edit self, key: K) -> ignorable V? {
  claim identical(result, (old self).get(key)?.value) and not @has(key)
  claim @size() == (old self).size() - if (old self).has(key) { 1 } else { 0 }
  claim identical(self, SymMap { ..old self, filed: @filed })
  claim every other: K {
    other == (old self).canonical(key).key or identical(@filed.get(other), (old @filed).get(other))
  }

  home = @canonical(key)
  entry = try @filed.swap_remove(home.key)
  @value_for(entry, home.key, @group.inverse(home.reached_by[0]), key)
}

// Brings in the other map's entries, each in place of any that's here for a form of its key, and
// returns how many were new. Only a map that turns differently can be refused, and that leaves this
// one as it was.
pub fn SymMap.merge(edit self, other: SymMap<T, K, V>) -> ignorable Size fails PutError<T> {
  claim if succeeds { @size() == (old self).size() + result }
  claim if fails { identical(self, old self) }

  // Only the entries that the other map's keys belong to change.
  claim identical(self, SymMap { ..old self, filed: @filed })
  claim if succeeds {
    every key: K {
      if (old self).is_incoming(other, key) {
        @filed.has(key)
      } else {
        identical(@filed.get(key), (old @filed).get(key))
      }
    }
  }

  claim if (old self).would_file_alike(other) {
    succeeds and is_merged(old @filed, other.filed, @filed)
  }

  size_before = @size()
  @store_all(@gather_incoming(other))
  @size() - size_before
}

// Visits each entry once, with its key in its smallest form and its value turned to match. It stops
// at the first call that fails.
pub fn SymMap.each<T, K, V, E>(self, visit: fn(K, V) fails E) fails E {
  for key, entry in @filed { visit(key, @value_for(entry, key, @group.identity, key)) }
}

// Checks on one key and value that the identity changes neither, and that doing two transformations
// is the same as doing their composition. It's meant for the tests of your own `turn_key` and
// `turn_value`, and tries every pair, so its cost grows with the square of the group's size. A pass
// speaks only for the forms of this key and value, and a symmetric key can hide a broken law.
pub fn SymMap.check_laws(self, key: K, value: V) fails BrokenLaw<T> {
  claim succeeds == (@key_obeys_laws(key) and @value_obeys_laws(key, value))

  if @turn_key(@group.identity, key) != key { fail :identity_changes_key }
  if @turn_value(@group.identity, key, value) != value { fail :identity_changes_value }
  for first in @group.transforms {
    turned_key = @turn_key(first, key)
    turned_value = @turn_value(first, key, value)
    for second in @group.transforms {
      both = @group.compose(first, second)
      if @turn_key(second, turned_key) != @turn_key(both, key) {
        fail :key_composes_wrongly(first, second)
      }

      if @turn_value(second, turned_key, turned_value) != @turn_value(both, key, value) {
        fail :value_composes_wrongly(first, second)
      }
    }
  }
}

// Returns where a write would be filed and its entry, or fails if it would be refused. It's
// inline for speed: with Ints as keys, a call would add about 5% to the work of a write or a merge.
inline fn SymMap.prepare_write(self, key: K, value: V) -> (K, Entry<V>) fails PutError<T> {
  claim if succeeds {
    result.0 == @canonical(key).key
      and identical(result.1.value, value)
      and @group.transforms.get(result.1.way_at) == @canonical(key).reached_by[0]
  }

  home = @canonical(key)
  if value != value { fail :not_equal_to_itself }

  // Going to the smallest form by each way, and back by the first, gives each of the key's
  // symmetries. The identity is tried too, so a value that `turn_value` can't take panics here.
  back = @group.inverse(home.reached_by[0])
  for way in home.reached_by {
    symmetry = @group.compose(way, back)
    if @turn_value(symmetry, key, value) != value { fail :lacks_symmetry(symmetry) }
  }

  way_at = @group.transforms.find(home.reached_by[0]) else panic("each way is in the group")
  (home.key, Entry { value, way_at })
}

// Returns an entry's value for `asked`, which is what `transform` turns its `smallest` key into.
// That's the written value itself, or that value turned once.
fn SymMap.value_for(self, entry: Entry<V>, smallest: K, transform: T, asked: K) -> V {
  there = @group.transforms[entry.way_at]
  direct = @group.compose(there, transform)
  if direct == @group.identity { return entry.value }

  // `turn_value` needs the written key, which has to be rebuilt unless it was the smallest form.
  if there == @group.identity { return @turn_value(direct, smallest, entry.value) }
  written = @written_key(entry, smallest)

  // Even a symmetry that the value has could change its bits, as from -0.0 to 0.0.
  if written == asked { entry.value } else { @turn_value(direct, written, entry.value) }
}

// Rebuilds the key that an entry was written with, from its smallest form.
fn SymMap.written_key(self, entry: Entry<V>, smallest: K) -> K {
  @turn_key(@group.inverse(@group.transforms[entry.way_at]), smallest)
}

// The laws, as the claims here and in proved.stet use them.

pub spec fn SymMap.key_obeys_laws(self, key: K) -> Bool {
  @turn_key(@group.identity, key) == key and every first in @group.transforms {
    every second in @group.transforms {
      @turn_key(second, @turn_key(first, key)) == @turn_key(@group.compose(first, second), key)
    }
  }
}

pub spec fn SymMap.value_obeys_laws(self, key: K, value: V) -> Bool {
  @turn_value(@group.identity, key, value) == value and every first in @group.transforms {
    every second in @group.transforms {
      @turn_value(second, @turn_key(first, key), @turn_value(first, key, value))
        == @turn_value(@group.compose(first, second), key, value)
    }
  }
}
