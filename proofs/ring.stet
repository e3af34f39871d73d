// Turning a list or a position obeys the laws that a map relies on.

part of ring

pub proof fn lists_obey_laws(first: Transform, second: Transform, items: List<Int>) {
  require first.size == items.size, second.size == items.size
  claim turn(Transform { size: first.size, steps: 0 }, items) == items
  claim turn(second, turn(first, items)) == turn(compose(first, second), items)
}

pub proof fn positions_obey_laws(first: Transform, second: Transform, items: List<Int>, at: Int) {
  require first.size == items.size, second.size == items.size, 0 <= at < items.size
  claim turn_position(Transform { size: first.size, steps: 0 }, items, at) == at
  claim turn_position(second, turn(first, items), turn_position(first, items, at))
    == turn_position(compose(first, second), items, at)
}
