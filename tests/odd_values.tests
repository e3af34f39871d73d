// Values that lie outside their usual range, or don't have their key's shape.

import runtime
import sim
import symmap { Found, SymMap }
import tasks
import symmap/grid { Cell, Grid }
import symmap/ring
import ./helpers { entries }

type Moves = SymMap<grid.Transform, Grid<Char>, Cell>

fn turn_angle(transform: ring.Transform, _beads: List<Char>, angle: Int) -> Int {
  (angle + 90 * transform.steps).floor_mod(360)
}

test "if turning normalizes, even a key with no symmetry refuses a value that's out of range" {
  var angles = SymMap<ring.Transform, List<Char>, Int>.new(ring.rotations(4), ring.turn, turn_angle)
  expect angles.put("abcd".char_list(), -10) fails :lacks_symmetry(named)
    and "{named}" == "rotate(0)"
  expect angles.size() == 0

  expect angles.put("abcd".char_list(), 350) succeeds
  expect angles.get("dabc".char_list())
    == Found { value: 80, transform: ring.Transform { size: 4, steps: 1 }, form_count: 4 }
}

test "a cell above a standing grid turns with it, in a group that can't lay it flat" {
  var moves = Moves.new(grid.flips(), grid.turn, grid.turn_cell)
  moves.put(grid.from_lines(["ba", "dc", "fe"]), Cell { row: -1, column: 0 })
  expect entries(moves) == [(grid.from_lines(["ab", "cd", "ef"]), Cell { row: -1, column: 1 })]
  expect moves.get(grid.from_lines(["ef", "cd", "ab"])) == Found {
    value: Cell { row: 3, column: 1 },
    transform: grid.Transform.flip_top_bottom,
    form_count: 4,
  }

  expect moves.get(grid.from_lines(["ace", "bdf"])) is none
}

test "a cell whose turning overflows is written and read back, and panics in another form" {
  var moves = Moves.new(grid.rotations_and_reflections(), grid.turn, grid.turn_cell)
  board = grid.from_lines(["XX.", "O..", "O.."])
  farthest = Cell { row: Int.min_value(), column: Int.min_value() }
  expect moves.put(board, farthest) succeeds
  expect moves.get(board)?.value == farthest

  sim.allow_panics(1)
  expect tasks.isolated(() => entries(moves)) fails tasks.StopReport(_)
  expect runtime.last_stop()?.kind == "Overflow"
}

test "an overlay of another shape than its key turns with it" {
  var overlays = SymMap<grid.Transform, Grid<Char>, Grid<Char>>.new(
    grid.rotations_and_reflections(),
    grid.turn,
    grid.turn_overlay,
  )
  overlays.put(grid.from_lines(["ab", "cd"]), grid.from_lines(["xyz"]))
  expect overlays.get(grid.from_lines(["ca", "db"]))?.value == grid.from_lines(["x", "y", "z"])
  expect overlays.get(grid.from_lines(["ba", "dc"]))?.value == grid.from_lines(["zyx"])
}
