// Two symmetries at once, such as turning a board and swapping its players.

pub module

import ./group { Group, SizeError }

// A transformation that does its first half, and then its second.
pub data Pair<A, B> { first: A, second: B }

Pair<A: Shown, B: Shown> is Shown {
  fn text(self) -> Text { "({@first}, {@second})" }
}

// Makes the group of every pair of two groups' transformations. They're in the first group's order,
// and within that the second's.
pub fn of<A: Key + Copy + Owned, B: Key + Copy + Owned>(
  firsts: Group<A>,
  seconds: Group<B>,
  max_size: Size = group.default_max_size,
) -> Group<Pair<A, B>> fails SizeError {
  claim fails == (firsts.transforms.size * seconds.transforms.size > max_size)
  claim if succeeds {
    lists_in_order(result.transforms, firsts.transforms, seconds.transforms)
  }

  claim if succeeds {
    every both: Pair<A, B> {
      result.transforms.has(both)
        == (firsts.transforms.has(both.first) and seconds.transforms.has(both.second))
    }
  }

  claim if succeeds {
    result.identity == Pair { first: firsts.identity, second: seconds.identity }
  }

  claim if succeeds {
    every earlier in result.transforms {
      every later in result.transforms {
        result.compose(earlier, later) == Pair {
          first: firsts.compose(earlier.first, later.first),
          second: seconds.compose(earlier.second, later.second),
        }
      }
    }
  }

  if firsts.transforms.size > max_size / seconds.transforms.size { fail :too_large(max_size) }

  Group.with_inverses(
    all_pairs(firsts.transforms, seconds.transforms),
    Pair { first: firsts.identity, second: seconds.identity },
    compose(_, _, firsts.compose, seconds.compose),
    both => Pair { first: firsts.inverse(both.first), second: seconds.inverse(both.second) },
  )
}

fn all_pairs<A: Key + Copy + Owned, B: Key + Copy + Owned>(
  firsts: [A],
  seconds: [B],
) -> List<Pair<A, B>> {
  proved require firsts.all_distinct(first => first) and seconds.all_distinct(second => second)
  claim lists_in_order(result, firsts, seconds) and result.all_distinct(both => both)
  claim every both: Pair<A, B> {
    result.has(both) == (firsts.has(both.first) and seconds.has(both.second))
  }

  List.filled_by(firsts.size * seconds.size, at => Pair {
    first: firsts[at / seconds.size],
    second: seconds[at % seconds.size],
  })
}

fn compose<A: Owned, B: Owned>(
  earlier: Pair<A, B>,
  later: Pair<A, B>,
  compose_firsts: fn(A, A) -> A,
  compose_seconds: fn(B, B) -> B,
) -> Pair<A, B> {
  Pair {
    first: compose_firsts(earlier.first, later.first),
    second: compose_seconds(earlier.second, later.second),
  }
}

// Turns a key by the first half, and then by the second. A map's `turn_key` is
// `turn(_, _, turn_first, turn_second)`. The halves have to give the same result in either order.
pub fn turn<A, B, K: Owned>(
  both: Pair<A, B>,
  key: K,
  turn_first: fn(A, K) -> K,
  turn_second: fn(B, K) -> K,
) -> K {
  turn_second(both.second, turn_first(both.first, key))
}

// The same for a value, so a map's `turn_value` is
// `turn_value(_, _, _, turn_first_key, turn_first, turn_second)`. It needs the first half's
// `turn_key` too, since the second half is given the key as the first half left it.
pub fn turn_value<A, B, K: Owned, V: Owned>(
  both: Pair<A, B>,
  key: K,
  value: V,
  turn_first_key: fn(A, K) -> K,
  turn_first: fn(A, K, V) -> V,
  turn_second: fn(B, K, V) -> V,
) -> V {
  turn_second(both.second, turn_first_key(both.first, key), turn_first(both.first, key, value))
}

spec fn lists_in_order<A: Key + Copy + Owned, B: Key + Copy + Owned>(
  pairs: [Pair<A, B>],
  firsts: [A],
  seconds: [B],
) -> Bool {
  pairs.size == firsts.size * seconds.size and every row, first in firsts {
    every column, second in seconds {
      pairs.get(row * seconds.size + column) == Pair { first, second }
    }
  }
}
