// Turning a list, a position, a set of them or an overlay obeys the laws that a map relies on.

part of ring

pub proof fn lists_obey_laws(first: Transform, second: Transform, items: List<Int>) {
  require first.size == items.size, second.size == items.size
  claim turn(Transform { size: first.size, steps: 0 }, items) == items
  claim turn(second, turn(first, items)) == turn(compose(first, second), items)
}

// If each item obeys the laws as it changes, so does its list. The last three lists are what
// `turn_with` returns.
pub proof fn changing_lists_obey_laws(
  first: Transform,
  second: Transform,
  items: List<Int>,
  turn_item: fn(Transform, Int) -> Int,
  once: List<Int>,
  twice: List<Int>,
  direct: List<Int>,
) {
  require first.size == items.size, second.size == items.size, items.size <= Size.max_items()
  require every item in items {
    turn_item(Transform { size: first.size, steps: 0 }, item) == item
      and turn_item(second, turn_item(first, item)) == turn_item(compose(first, second), item)
  }

  require is_turned_with(first, items, turn_item, once),
    is_turned_with(second, once, turn_item, twice)
  require is_turned_with(compose(first, second), items, turn_item, direct)
  claim if first.steps == 0 and not first.is_reflected { once == items }
  claim twice == direct

  prove every at in 0..twice.size { twice[at] == direct[at] } by {
    between = turn_position(inverse(second), items, at)
    from = turn_position(inverse(first), items, between)
    prove moves(first, from, between) and moves(second, between, at)
  }
}

pub proof fn positions_obey_laws(first: Transform, second: Transform, items: List<Int>, at: Int) {
  require first.size == items.size, second.size == items.size, 0 <= at < items.size
  claim turn_position(Transform { size: first.size, steps: 0 }, items, at) == at
  claim turn_position(second, turn(first, items), turn_position(first, items, at))
    == turn_position(compose(first, second), items, at)
}

pub proof fn overlays_obey_laws(
  first: Transform,
  second: Transform,
  items: List<Int>,
  overlay: List<Int>,
) {
  require first.size == items.size, second.size == items.size, overlay.size == items.size
  claim turn_overlay(Transform { size: first.size, steps: 0 }, items, overlay) == overlay
  claim turn_overlay(second, turn(first, items), turn_overlay(first, items, overlay))
    == turn_overlay(compose(first, second), items, overlay)
}

pub proof fn position_sets_obey_laws(
  first: Transform,
  second: Transform,
  items: List<Int>,
  positions: Set<Int>,
) {
  require first.size == items.size, second.size == items.size, items.size <= Size.max_items()
  claim if turn_positions(Transform { size: first.size, steps: 0 }, items, positions) returns same {
    same == positions
  }

  claim if turn_positions(first, items, positions) returns once
      and turn_positions(second, turn(first, items), once) returns twice
      and turn_positions(compose(first, second), items, positions) returns direct {
    twice == direct
  }
}

// A map compares values by `==`, which ignores a Set's order, so turning one has to ignore it too.
pub proof fn equal_sets_turn_alike(
  transform: Transform,
  items: List<Int>,
  one: Set<Int>,
  other: Set<Int>,
) {
  require one == other, transform.size == items.size, items.size <= Size.max_items()
  claim if turn_positions(transform, items, one) returns one_turned
      and turn_positions(transform, items, other) returns other_turned {
    one_turned == other_turned
  }
}
