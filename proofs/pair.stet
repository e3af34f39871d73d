// A pair obeys the laws that a map relies on, if its halves do and their order makes no difference.

part of proved

// Turning this key and value by one map's transformation and by the other's gives the same result
// in either order.
pub spec fn commute(firsts: IntMap, seconds: IntMap, key: Int, value: Int) -> Bool {
  every first in firsts.group.transforms {
    every second in seconds.group.transforms {
      seconds.turn_key(second, firsts.turn_key(first, key))
          == firsts.turn_key(first, seconds.turn_key(second, key))
        and seconds.turn_value(
          second,
          firsts.turn_key(first, key),
          firsts.turn_value(first, key, value),
        )
          == firsts.turn_value(
            first,
            seconds.turn_key(second, key),
            seconds.turn_value(second, key, value),
          )
    }
  }
}

// If both halves obey the laws, and their order makes no difference, the pair obeys the laws. Each
// half is given as a map, for its group and its two functions.
pub fn pair_lawful(
  firsts: IntMap,
  seconds: IntMap,
  max_size: Size,
  key: Int,
  value: Int,
) -> SymMap<Pair<Int, Int>, Int, Int> {
  proved require firsts.key_obeys_laws(key) and firsts.value_obeys_laws(key, value)
  proved require every first in firsts.group.transforms {
    (form, turned) = (firsts.turn_key(first, key), firsts.turn_value(first, key, value))
    seconds.key_obeys_laws(form)
      and seconds.value_obeys_laws(form, turned)
      and commute(firsts, seconds, form, turned)
  }

  claim if succeeds {
    result.key_obeys_laws(key) and result.value_obeys_laws(key, value)
  }

  paired = SymMap<Pair<Int, Int>, Int, Int>.new(
    pair.of(firsts.group, seconds.group, max_size),
    pair.turn(_, _, firsts.turn_key, seconds.turn_key),
    pair.turn_value(_, _, _, firsts.turn_key, firsts.turn_value, seconds.turn_value),
  )
  prove every earlier in paired.group.transforms {
    every later in paired.group.transforms {
      both = paired.group.compose(earlier, later)
      form = paired.turn_key(earlier, key)
      paired.turn_key(later, form) == paired.turn_key(both, key)
        and paired.turn_value(later, form, paired.turn_value(earlier, key, value))
          == paired.turn_value(both, key, value)
    }
  } by {
    first = firsts.group.compose(earlier.first, later.first)
    second = seconds.group.compose(earlier.second, later.second)
    prove firsts.group.transforms.has(earlier.first) and firsts.group.transforms.has(later.first)
    prove seconds.group.transforms.has(earlier.second)
      and seconds.group.transforms.has(later.second)
    prove firsts.group.transforms.has(first)
    prove paired.group.compose(earlier, later) == Pair { first, second }
  }

  paired
}
