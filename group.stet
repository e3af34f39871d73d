// A finite set of transformations that can be combined and undone.

pub module

// A group that the package works out for its user is refused beyond this size, unless they give
// another.
internal const default_max_size = 10_000

pub type Group<T: Key + Copy + Owned> {
  pub readonly transforms: List<T>,
  // The transformation that changes nothing.
  pub readonly identity: T,
  // `compose(first, second)` does what `first` and then `second` do.
  pub readonly compose: fn(T, T) -> T,
  inverses: Map<T, T>,
}
  // The list has the identity, and has nothing twice.
  claim @transforms.has(@identity) and @transforms.all_distinct(transform => transform)
  // Composing never leads out of the group. If it did, related keys could be filed apart.
  claim is_closed(@transforms, @compose)
  // No transformation has two names, which would make a key's count of forms wrong.
  claim no_two_alike(@transforms, @compose)
  // Each transformation has a stored inverse, which undoes it from either side.
  claim every transform in @transforms {
    @inverses.get(transform) is some(back)
      and is_inverse(@transforms, @compose, @identity, transform, back)
  }
  // The identity changes nothing, whether it comes first or second.
  claim is_identity(@transforms, @compose, @identity)
  // Of three in a row, it makes no difference which two are composed first.
  claim every middle in @transforms { associates(@transforms, @compose, middle) }
  // Only the group's own transformations have a stored inverse, so `has` can look there.
  claim every transform, _ in @inverses { @transforms.has(transform) }

pub type GroupError<T> =
  | no_identity
  | not_closed(T, T)
  | no_inverse(T)
  | redundant(T, T)
  | not_associative(T, T, T)
  | too_large(Int)

GroupError<T: Shown> is Shown {
  fn text(self) -> Text {
    match self {
      :no_identity => "no transformation leaves the others as they are"
      :not_closed(first, second) => "{first} and then {second} isn't among the transformations"
      :no_inverse(transform) => "no transformation undoes {transform}"
      :redundant(one, other) => "{one} and {other} are two names for one transformation"
      :not_associative(first, middle, last) =>
        "the result of {first}, {middle} and then {last} depends on which two are composed first"
      :too_large(max_size) => "{SizeError.too_large(max_size)}"
    }
  }
}

// Why a group of recolorings or of pairs is refused. This isn't a GroupError, since a function
// can't fail with those of two types, and so couldn't both make recolorings and pair them.
pub type SizeError = | too_large(Int)

SizeError is Shown {
  fn text(self) -> Text {
    :too_large(max_size) = self
    "there are more transformations than max_size, which is {max_size}"
  }
}

// Makes a group of exactly these transformations, after checking that they are one.
pub fn Group.of(listed: [T], take compose: fn(T, T) -> T) -> Group<T> fails GroupError<T> {
  claim if succeeds {
    every transform: T { result.transforms.has(transform) == listed.has(transform) }
  }

  // Each reason for a refusal is true, so a real group is never refused.
  claim if fails :not_closed(first, second) {
    listed.has(first) and listed.has(second) and not listed.has(compose(first, second))
  }

  claim if fails :no_identity {
    every candidate in listed { not is_identity(listed, compose, candidate) }
  }

  claim if fails :no_inverse(transform) {
    listed.has(transform) and any identity in listed {
      is_identity(listed, compose, identity) and every other in listed {
        compose(transform, other) != identity or compose(other, transform) != identity
      }
    }
  }

  claim if fails :redundant(one, other) { are_alike(listed, compose, one, other) }
  claim if fails :not_associative(first, middle, last) {
    breaks_associativity(listed, compose, first, middle, last)
  }

  claim never fails :too_large(_)

  // A transformation that's listed twice would be counted twice among a key's forms.
  members = Set.of(listed)
  transforms = members.keys()
  check_closed(transforms, members, compose)
  identity = find_identity(transforms, compose)

  // This names the identity that the claim about :no_inverse asks for.
  prove listed.has(identity) and is_identity(listed, compose, identity)

  inverses = find_inverses(transforms, identity, compose)
  check_no_two_alike(transforms, compose)
  check_associative(transforms, identity, compose)
  Group { transforms, identity, compose, inverses }
}

// `members` has the same transformations as the list, and is quicker to search.
fn check_closed<T: Key + Copy + Owned>(transforms: [T], members: Set<T>, compose: fn(T, T) -> T)
    fails GroupError<T> {
  proved require every transform: T { members.has(transform) == transforms.has(transform) }
  claim if succeeds { is_closed(transforms, compose) }
  claim if fails {
    fails :not_closed(first, second)
      and transforms.has(first)
      and transforms.has(second)
      and not transforms.has(compose(first, second))
  }

  for first in transforms {
    for second in transforms {
      if not members.has(compose(first, second)) { fail :not_closed(first, second) }
    }
  }
}

fn find_identity<T: Key + Copy + Owned>(transforms: [T], compose: fn(T, T) -> T) -> T
    fails GroupError<T> {
  claim if succeeds {
    transforms.has(result) and is_identity(transforms, compose, result)
  }

  claim if fails {
    fails :no_identity
      and every candidate in transforms { not is_identity(transforms, compose, candidate) }
  }

  transforms.first_where(candidate => {
    transforms.all(
      other => compose(candidate, other) == other and compose(other, candidate) == other
    )
  }) else fail :no_identity
}

fn find_inverses<T: Key + Copy + Owned>(
  transforms: [T],
  identity: T,
  compose: fn(T, T) -> T,
) -> Map<T, T> fails GroupError<T> {
  claim if succeeds {
    every transform in transforms {
      result.get(transform) is some(back)
        and is_inverse(transforms, compose, identity, transform, back)
    }
  }

  claim if succeeds {
    every transform, _ in result { transforms.has(transform) }
  }

  claim if fails {
    fails :no_inverse(transform) and transforms.has(transform) and every other in transforms {
      compose(transform, other) != identity or compose(other, transform) != identity
    }
  }

  var inverses = Map<T, T>()
  for at, transform in transforms {
    // The proof needs a much longer search without this.
    invariant every earlier in transforms[..at] {
      inverses.get(earlier) is some(back)
        and is_inverse(transforms, compose, identity, earlier, back)
    }

    inverses[transform] = transforms.first_where(other => {
      compose(transform, other) == identity and compose(other, transform) == identity
    }) else fail :no_inverse(transform)
  }

  inverses
}

// Two names for one transformation, such as half a turn each way, would make a key's count of forms
// wrong. They show by giving the same result when a third transformation follows them.
fn check_no_two_alike<T: Key + Copy + Owned>(transforms: [T], compose: fn(T, T) -> T)
    fails GroupError<T> {
  proved require transforms.all_distinct(transform => transform)
  claim if succeeds { no_two_alike(transforms, compose) }
  claim if fails {
    fails :redundant(one, other) and are_alike(transforms, compose, one, other)
  }

  for second in transforms {
    var first_by_result = Map<T, T>()
    for at, first in transforms {
      invariant every earlier in transforms[..at] {
        first_by_result.get(compose(earlier, second)) == earlier
      }

      invariant every both, earlier in first_by_result {
        transforms[..at].has(earlier) and compose(earlier, second) == both
      }

      if first_by_result.put(compose(first, second), first) is some(earlier) {
        fail :redundant(earlier, first)
      }
    }
  }
}

// A set that isn't closed can seem to be, as when each transformation is named by where it puts one
// point, and then related keys would be filed apart. Its `compose` gives that away.
//
// This is Light's test. If two transformations associate, so does their composition, so only a set
// of generators has to be tried in the middle. Each of those at least doubles what's settled.
fn check_associative<T: Key + Copy + Owned>(transforms: [T], identity: T, compose: fn(T, T) -> T)
    fails GroupError<T> {
  proved require transforms.has(identity) and is_identity(transforms, compose, identity)
  proved require is_closed(transforms, compose)
  claim if succeeds {
    every middle in transforms { associates(transforms, compose, middle) }
  }

  claim if fails {
    fails :not_associative(first, middle, last)
      and breaks_associativity(transforms, compose, first, middle, last)
  }

  var generators = List<T>(), settled = Set.of([identity])
  for at, middle in transforms {
    invariant every earlier in transforms[..at] { settled.has(earlier) }
    invariant every known in generators { settled.has(known) }
    invariant every known in settled {
      transforms.has(known) and associates(transforms, compose, known)
    }

    if not settled.add(middle) { continue }
    check_middle(transforms, compose, middle)
    generators.push(middle)

    // Settles all that the generators so far can be combined into.
    for done in 0..transforms.size {
      if done >= settled.size { break }
      for generator in generators {
        proof composition_associates(transforms, compose, settled.key_at(done), generator)
        settled.add(compose(settled.key_at(done), generator))
      }
    }
  }
}

fn check_middle<T: Key + Copy + Owned>(transforms: [T], compose: fn(T, T) -> T, middle: T)
    fails GroupError<T> {
  claim if succeeds { associates(transforms, compose, middle) }
  claim if fails {
    fails :not_associative(first, named, last)
      and named == middle
      and transforms.has(first)
      and transforms.has(last)
      and compose(compose(first, middle), last) != compose(first, compose(middle, last))
  }

  tails = transforms.map(last => compose(middle, last))
  for first in transforms {
    head = compose(first, middle)
    for at, last in transforms {
      if compose(head, last) != compose(first, tails[at]) {
        fail :not_associative(first, middle, last)
      }
    }
  }
}

// Makes the group of everything that the generators can be combined into. Generators such as a
// slide along an endless line never run out of combinations, so it gives up beyond `max_size`.
pub fn Group.generated_by(
  generators: [T],
  take compose: fn(T, T) -> T,
  max_size: Size = default_max_size,
) -> Group<T> fails GroupError<T> {
  claim if succeeds {
    every generator in generators { result.transforms.has(generator) }
  }

  var reached = Set.of(generators), done = 0
  while done < reached.size {
    decreases max_size - done

    if reached.size > max_size { fail :too_large(max_size) }
    for generator in generators { reached.add(compose(reached.key_at(done), generator)) }
    done += 1
  }

  Group.of(reached.keys(), compose)
}

pub fn Group.has(self, transform: T) -> Bool {
  claim result == @transforms.has(transform)

  @inverses.has(transform)
}

// Returns the transformation that undoes this one.
pub fn Group.inverse(self, transform: T) -> T {
  require @has(transform)
  claim @transforms.has(result)
  claim @compose(transform, result) == @identity and @compose(result, transform) == @identity

  @inverses[transform]
}

// For a ready-made group that may be large, where `Group.of` would take quadratic time.
internal fn Group.with_inverses(
  take transforms: List<T>,
  take identity: T,
  take compose: fn(T, T) -> T,
  inverse: fn(T) -> T,
) -> Group<T> {
  proved require transforms.has(identity) and transforms.all_distinct(transform => transform)
  proved require is_closed(transforms, compose)
  proved require no_two_alike(transforms, compose)
  proved require every transform in transforms {
    is_inverse(transforms, compose, identity, transform, inverse(transform))
  }

  proved require is_identity(transforms, compose, identity)
  proved require every middle in transforms { associates(transforms, compose, middle) }
  claim result.transforms == transforms and result.identity == identity
  claim identical(result.compose, compose)

  var inverses = Map<T, T>()
  for transform in transforms { inverses[transform] = inverse(transform) }
  Group { transforms, identity, compose, inverses }
}

spec fn is_closed<T: Key + Copy + Owned>(transforms: [T], compose: fn(T, T) -> T) -> Bool {
  every first in transforms {
    every second in transforms { transforms.has(compose(first, second)) }
  }
}

spec fn is_identity<T: Key + Copy + Owned>(
  transforms: [T],
  compose: fn(T, T) -> T,
  candidate: T,
) -> Bool {
  every other in transforms {
    compose(candidate, other) == other and compose(other, candidate) == other
  }
}

// `back` is among the transformations, and undoes this one from either side.
spec fn is_inverse<T: Key + Copy + Owned>(
  transforms: [T],
  compose: fn(T, T) -> T,
  identity: T,
  transform: T,
  back: T,
) -> Bool {
  transforms.has(back)
    and compose(transform, back) == identity
    and compose(back, transform) == identity
}

// Any two that differ still do when the same transformation follows each.
spec fn no_two_alike<T: Key + Copy + Owned>(transforms: [T], compose: fn(T, T) -> T) -> Bool {
  every second in transforms {
    every one in transforms {
      every other in transforms {
        one == other or compose(one, second) != compose(other, second)
      }
    }
  }
}

// These two differ, yet give the same result when some third transformation follows them.
spec fn are_alike<T: Key + Copy + Owned>(
  transforms: [T],
  compose: fn(T, T) -> T,
  one: T,
  other: T,
) -> Bool {
  one != other
    and transforms.has(one)
    and transforms.has(other)
    and any second in transforms { compose(one, second) == compose(other, second) }
}

// With this transformation between any two others, it makes no difference which pair is composed
// first.
spec fn associates<T: Key + Copy + Owned>(
  transforms: [T],
  compose: fn(T, T) -> T,
  middle: T,
) -> Bool {
  every first in transforms {
    every last in transforms {
      compose(compose(first, middle), last) == compose(first, compose(middle, last))
    }
  }
}

spec fn breaks_associativity<T: Key + Copy + Owned>(
  transforms: [T],
  compose: fn(T, T) -> T,
  first: T,
  middle: T,
  last: T,
) -> Bool {
  transforms.has(first)
    and transforms.has(middle)
    and transforms.has(last)
    and compose(compose(first, middle), last) != compose(first, compose(middle, last))
}

proof fn composition_associates<T: Key + Copy + Owned>(
  transforms: [T],
  compose: fn(T, T) -> T,
  one: T,
  other: T,
) {
  require is_closed(transforms, compose)
  require transforms.has(one), associates(transforms, compose, one)
  require transforms.has(other), associates(transforms, compose, other)
  claim associates(transforms, compose, compose(one, other))

  both = compose(one, other)
  prove every first in transforms {
    every last in transforms {
      compose(compose(first, both), last) == compose(first, compose(both, last))
    }
  } by {
    (head, tail) = (compose(first, one), compose(other, last))
    prove transforms.has(head) and transforms.has(tail)
    prove compose(first, both) == compose(head, other)
    prove compose(compose(head, other), last) == compose(head, tail)
    prove compose(head, tail) == compose(first, compose(one, tail))
    prove compose(one, tail) == compose(both, last)
  }
}
