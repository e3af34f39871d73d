// The two steps of `SymMap.merge`. The first may fail, and only the second changes the map, so a
// refused merge changes nothing.

part of symmap

// Returns the other map's entries as this one would file them, had they been written here. They
// can't just be copied, since a map of the same type may turn differently. It may even if its
// functions are `==` to these, as when they hold equal Sets in different orders.
fn SymMap.gather_incoming(self, other: SymMap<T, K, V>) -> Map<K, Entry<V>> fails PutError<T> {
  claim if succeeds {
    every key: K { result.has(key) == @is_incoming(other, key) }
  }

  claim if succeeds {
    every _, entry in result { entry.way_at < @group.transforms.size }
  }

  claim if @would_file_alike(other) {
    succeeds and identical(result.entry_list(), other.filed.entry_list())
  }

  // This isn't a SymMap, which would need copies of the functions and of any tables that they hold.
  var incoming = Map<K, Entry<V>>()
  for at in 0..other.filed.size {
    invariant every _, done in incoming { done.way_at < @group.transforms.size }
    invariant every key, _ in incoming { @is_incoming(other, key) }
    invariant every done in other.filed.entry_list()[..at] {
      incoming.has(@canonical(other.written_key(done.value, done.key)).key)
    }

    invariant if @would_file_alike(other) {
      identical(incoming.entry_list(), other.filed.entry_list()[..at])
    }

    theirs = other.filed.value_at(at)
    (smallest, entry) =
      @prepare_write(other.written_key(theirs, other.filed.key_at(at)), theirs.value)
    incoming[smallest] = entry
  }

  incoming
}

// Stores entries that have been accepted, each in place of any that's under its key.
fn SymMap.store_all(edit self, incoming: Map<K, Entry<V>>) {
  proved require every _, entry in incoming { entry.way_at < @group.transforms.size }
  claim identical(self, SymMap { ..old self, filed: @filed })
  claim is_merged(old @filed, incoming, @filed)

  for at in 0..incoming.size {
    spec done = incoming.keys()[..at]

    invariant @filed.keys() == (old @filed).keys() + done.filter(key => not (old @filed).has(key))
    invariant every key: K {
      identical(
        @filed.get(key),
        if done.has(key) { incoming.get(key) } else { (old @filed).get(key) },
      )
    }

    prove incoming.keys()[..at + 1] == done + [incoming.key_at(at)]
    prove not done.has(incoming.key_at(at))
    prove @filed.has(incoming.key_at(at)) == (old @filed).has(incoming.key_at(at))
    @filed[incoming.key_at(at)] = incoming.value_at(at)
  }
}

// The rest are terms for the claims about merging.

// Whether this map files one of the other's written keys under `key`.
internal spec fn SymMap.is_incoming(self, other: SymMap<T, K, V>, key: K) -> Bool {
  any smallest, entry in other.filed { @canonical(other.written_key(entry, smallest)).key == key }
}

// Whether this map would accept each of the other's writes, and file it just as the other did.
internal spec fn SymMap.would_file_alike(self, other: SymMap<T, K, V>) -> Bool {
  every smallest, entry in other.filed {
    written = other.written_key(entry, smallest)
    home = @canonical(written)
    back = @group.inverse(home.reached_by[0])
    home.key == smallest
      and @group.transforms.find(home.reached_by[0]) == entry.way_at
      and entry.value == entry.value
      and every way in home.reached_by {
        @turn_value(@group.compose(way, back), written, entry.value) == entry.value
      }
  }
}

// Incoming entries win. Those that were there keep their places, and new ones follow in order.
spec fn is_merged<K: Key + Copy + Owned, V: Equal + Copy + Owned>(
  before: Map<K, Entry<V>>,
  incoming: Map<K, Entry<V>>,
  after: Map<K, Entry<V>>,
) -> Bool {
  after.keys() == before.keys() + incoming.keys().filter(key => not before.has(key))
    and every key: K {
      identical(after.get(key), incoming.get(key) else before.get(key))
    }
}
