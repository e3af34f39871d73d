import sim
import tasks
import ./symmap { SymMap }
import ./tests/helpers { expect_passes_group_checks, numbered }

test "a transformation reverses first, and then rotates toward the end" {
  expect turn(Transform { size: 4, steps: 1 }, numbered(4)) == [3, 0, 1, 2]
  expect turn(Transform { size: 4, steps: 0, is_reflected: true }, numbered(4)) == [3, 2, 1, 0]
  expect turn(Transform { size: 4, steps: 1, is_reflected: true }, numbered(4)) == [0, 3, 2, 1]
}

test "a transformation is shown as what it does" {
  step = Transform { size: 4, steps: 1 }
  reflection = Transform { size: 4, steps: 3, is_reflected: true }
  expect "{step}" == "rotate(1)" and "{reflection}" == "reverse_and_rotate(3)"
}

test "composing is doing one and then the other" {
  beads = numbered(each(1..7))
  transforms = rotations_and_reflections(beads.size).transforms
  for first in transforms {
    for second in transforms {
      expect turn(compose(first, second), beads) == turn(second, turn(first, beads))
    }
  }
}

test "a position follows its item" {
  beads = numbered(each(1..7))
  for transform in rotations_and_reflections(beads.size).transforms {
    turned = turn(transform, beads)
    for at, bead in beads { expect turned[turn_position(transform, beads, at)] == bead }
  }
}

test "sets of positions and overlays turn with their list" {
  step = Transform { size: 3, steps: 1 }
  expect turn_positions(step, numbered(3), Set.of([0, 2])) == Set.of([0, 1])
  expect turn_overlay(step, numbered(3), "abc".char_list()) == "cab".char_list()
}

test "the ready-made groups pass the checks that they skip" {
  size = each(1..9)
  expect rotations(size).transforms.size == size
  expect rotations_and_reflections(size).transforms.size == 2 * size
  for ready in [rotations(size), rotations_and_reflections(size)] {
    expect ready.compose == compose
    expect_passes_group_checks(ready)
  }
}

// The order decides which transformation a lookup reports for a symmetric key.
test "the ready-made groups list rotations and then reflections, each by their steps" {
  turns = [0, 1, 2].map(steps => Transform { size: 3, steps })
  reflections = [0, 1, 2].map(steps => Transform { size: 3, steps, is_reflected: true })
  expect rotations(3).transforms == turns
  expect rotations_and_reflections(3).transforms == turns + reflections
}

test "a ring has at least one item" { expect RingSize.of(0) is none and RingSize.of(1) == 1 }

test "a list of the wrong size and a position that's off the ring both panic" {
  step = Transform { size: 3, steps: 1 }
  sim.allow_panics(2)
  beads = numbered(each(0, 2, 4))
  at = each(-1, 3)
  expect tasks.isolated(() => turn(step, beads)) fails tasks.StopReport(_)
  expect tasks.isolated(() => turn_position(step, numbered(3), at)) fails tasks.StopReport(_)
}

test "an overlay, a set or a second transformation that doesn't fit the ring panics" {
  step = Transform { size: 3, steps: 1 }
  sim.allow_panics(3)
  size = each(2, 4)
  positions = Set.of([0, each(-1, 3)])
  expect tasks.isolated(
    () => turn_overlay(step, numbered(3), numbered(size))
  ) fails tasks.StopReport(_)
  expect tasks.isolated(() => turn_positions(step, numbered(3), positions)) fails tasks.StopReport(
    _
  )
  expect tasks.isolated(() => compose(step, Transform { size, steps: 0 })) fails tasks.StopReport(_)
}

test "a position isn't turned as if its list were shorter" {
  sim.allow_panics(1)
  expect tasks.isolated(
    () => turn_position(Transform { size: 3, steps: 1 }, numbered(5), 2)
  ) fails tasks.StopReport(_)
}

test "writing a position that's off the ring panics, with any form of the list" {
  beads: List<Int> = each([1, 2, 3], [3, 1, 2])
  sim.allow_panics(1)
  expect tasks.isolated(() => {
    var map = SymMap<Transform, List<Int>, Int>.new(rotations(3), turn, turn_position)
    map.put(beads, 3)
  }) fails tasks.StopReport(_)
}

fn answers(call: concurrent fn()) -> Bool {
  tasks.isolated(call) catch tasks.StopReport(_) { return false }
  true
}

test "every turning function answers just when its list fits the ring" {
  transform = Transform { size: each(1..4), steps: 0, is_reflected: each(false, true) }
  beads = numbered(each(0..5))
  sim.allow_panics(5)
  answered = [
    answers(() => { _ = turn(transform, beads) }),
    answers(() => { _ = turn_position(transform, beads, 0) }),
    answers(() => { _ = turn_positions(transform, beads, Set()) }),
    answers(() => { _ = turn_positions(transform, beads, Set.of([0])) }),
    answers(() => { _ = turn_overlay(transform, beads, numbered(transform.size)) }),
  ]
  expect answered == [beads.size == transform.size; 5]
}
