// The ways to rotate and reflect a circular sequence, such as a necklace or a rhythm. The sequence
// is a plain List, and each group is for lists of one size.

pub module

part proofs/ring

import ./group { Group }

pub type RingSize = Size where it >= 1

// Reverses a list if `is_reflected`, and then moves each item `steps` places toward the end,
// wrapping around.
pub data Transform { size: RingSize, steps: Size, is_reflected: Bool = false } where steps < size

Transform is Shown {
  fn text(self) -> Text {
    if @is_reflected { "reverse_and_rotate({@steps})" } else { "rotate({@steps})" }
  }
}

// Returns the transformation that does what `first` and then `second` do.
pub fn compose(first: Transform, second: Transform) -> Transform {
  require first.size == second.size

  // Reversing the list also reverses the direction of the rotation that came before it.
  carried = if second.is_reflected { first.size - first.steps } else { first.steps }
  Transform {
    size: first.size,
    steps: wrapped(carried + second.steps, first.size),
    is_reflected: first.is_reflected != second.is_reflected,
  }
}

fn inverse(transform: Transform) -> Transform {
  if transform.is_reflected { return transform }
  Transform { ..transform, steps: wrapped(transform.size - transform.steps, transform.size) }
}

// The rotations of a list of this size, as for a rhythm that repeats.
pub fn rotations(size: RingSize) -> Group<Transform> {
  claim result.transforms.size == size
  claim every at, transform in result.transforms {
    transform.size == size and transform.steps == at and not transform.is_reflected
  }

  Group.with_inverses(all_steps(size, false), Transform { size, steps: 0 }, compose, inverse)
}

// The rotations and reflections of a list of this size, as for a bracelet that can be turned over.
pub fn rotations_and_reflections(size: RingSize) -> Group<Transform> {
  claim result.transforms.size == 2 * size
  claim every at, transform in result.transforms {
    transform.size == size
      and transform.is_reflected == (at >= size)
      and transform.steps == if at < size { at } else { at - size }
  }

  transforms = all_steps(size, false) + all_steps(size, true)
  Group.with_inverses(transforms, Transform { size, steps: 0 }, compose, inverse)
}

fn all_steps(size: RingSize, is_reflected: Bool) -> List<Transform> {
  claim result.size == size
  claim every steps, transform in result {
    transform.size == size and transform.steps == steps and transform.is_reflected == is_reflected
  }

  claim every transform: Transform {
    if transform.size == size and transform.is_reflected == is_reflected {
      result[transform.steps] == transform and result.has(transform)
    }
  }

  List.filled_by(size, steps => Transform { size, steps, is_reflected })
}

// Rotates or reflects a list. This is a map's `turn_key`.
pub fn turn<Item: Copy + Owned>(transform: Transform, items: List<Item>) -> List<Item> {
  // On a list of another size the rotations aren't a group, so related keys would be filed apart.
  require items.size == transform.size
  claim result.size == items.size
  claim every at, item in items { identical(result[turn_position(transform, items, at)], item) }

  // Rotating the other way and then reversing has the same effect, and needs only one copy.
  cut = if transform.is_reflected { transform.steps } else { items.size - transform.steps }
  var turned = List<Item>()
  turned.reserve(items.size)
  turned.extend(items[cut..])
  turned.extend(items[..cut])
  if transform.is_reflected { turned.reverse() }
  turned
}

// Says where a position ends up when its list is turned. This is the `turn_value` for one position.
pub fn turn_position<Item: Copy + Owned>(transform: Transform, items: List<Item>, at: Int) -> Int {
  require items.size == transform.size, 0 <= at < transform.size
  claim moves(transform, at, result)

  start = if transform.is_reflected { transform.size - 1 - at } else { at }
  wrapped(start + transform.steps, transform.size)
}

// The `turn_value` for a set of positions.
pub fn turn_positions<Item: Copy + Owned>(
  transform: Transform,
  items: List<Item>,
  positions: Set<Int>,
) -> Set<Int> {
  require items.size == transform.size
  claim every from in positions {
    any to in result { moves(transform, from, to) }
  }

  claim every to in result {
    any from in positions { moves(transform, from, to) }
  }

  var turned = Set<Int>()
  for at in positions { turned.add(turn_position(transform, items, at)) }
  turned
}

// The `turn_value` for a second list that turns with the key, such as a label for each bead.
pub fn turn_overlay<Item: Copy + Owned, Mark: Copy + Owned>(
  transform: Transform,
  items: List<Item>,
  overlay: List<Mark>,
) -> List<Mark> {
  require items.size == transform.size
  claim identical(result, turn(transform, overlay))

  turn(transform, overlay)
}

// Moves each item as `turn` does, and also changes it. For items that a reflection changes, such as
// DNA's bases, a map's `turn_key` is `turn_with(_, _, turn_base)`.
pub fn turn_with<Item: Copy + Owned>(
  transform: Transform,
  items: List<Item>,
  turn_item: fn(Transform, Item) -> Item,
) -> List<Item> {
  claim is_turned_with(transform, items, turn_item, result)

  turn(transform, items).map(item => turn_item(transform, item))
}

// The same for an overlay. A map's `turn_value` is `turn_overlay_with(_, _, _, turn_base)`.
pub fn turn_overlay_with<Item: Copy + Owned, Mark: Copy + Owned>(
  transform: Transform,
  items: List<Item>,
  overlay: List<Mark>,
  turn_mark: fn(Transform, Mark) -> Mark,
) -> List<Mark> {
  require items.size == transform.size
  claim identical(result, turn_with(transform, overlay, turn_mark))

  turn_with(transform, overlay, turn_mark)
}

// Brings a position that's less than one lap past the end back onto the ring.
fn wrapped(at: Int, size: RingSize) -> Int {
  if at < size { at } else { at - size }
}

// Whether a transformation moves one position on the ring to the other.
spec fn moves(transform: Transform, from: Int, to: Int) -> Bool {
  distance = if transform.is_reflected { to + from + 1 - transform.size } else { to - from }
  0 <= from < transform.size
    and 0 <= to < transform.size
    and (distance == transform.steps or distance == transform.steps - transform.size)
}

// Whether each item is in `turned`, at the position that it moves to, and changed by `turn_item`.
spec fn is_turned_with<Item: Copy + Owned>(
  transform: Transform,
  items: [Item],
  turn_item: fn(Transform, Item) -> Item,
  turned: [Item],
) -> Bool {
  items.size == transform.size and turned.size == transform.size and every from, item in items {
    every to, changed in turned {
      if moves(transform, from, to) { identical(changed, turn_item(transform, item)) }
    }
  }
}
