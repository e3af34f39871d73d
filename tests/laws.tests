// The ready-made actions are proved to obey the laws in calls that return. These show that they do
// return, through the check that users run on their own.

import symmap { SymMap }
import symmap/grid { Cell, Grid }
import symmap/ring

type Side = Int where 0 <= it <= 4
type Nearby = Int where -2 <= it <= 6
type Beads = List<Int> where 1 <= it.size <= 8

fn numbered(height: Size, width: Size) -> Grid<Int> {
  var board = Grid.filled(height, width, 0)
  for number, cell in board.cells() { board.at(cell) = number }
  board
}

test "sets of cells and overlays pass check_laws" (
  height: Side,
  width: Side,
  places: List<(Nearby, Nearby)>,
) {
  symmetries = grid.rotations_and_reflections()
  board = numbered(height, width)
  cells = Set.of(places.map(((row, column)) => Cell { row, column }))
  expect SymMap<grid.Transform, Grid<Int>, Set<Cell>>.new(symmetries, grid.turn, grid.turn_cells)
    .check_laws(board, cells) succeeds

  // This has an item for each corner of a cell, so it's larger than its key.
  corners = numbered(height + 1, width + 1)
  overlays =
    SymMap<grid.Transform, Grid<Int>, Grid<Int>>.new(symmetries, grid.turn, grid.turn_overlay)
  expect overlays.check_laws(board, board) succeeds
  expect overlays.check_laws(board, corners) succeeds
}

test "sets of positions and overlays pass check_laws" (beads: Beads) {
  symmetries = ring.rotations_and_reflections(beads.size)
  positions = List.filled_by(beads.size, at => at)
  even = Set.of(positions.filter(at => beads[at] % 2 == 0))
  expect SymMap<ring.Transform, List<Int>, Set<Int>>.new(symmetries, ring.turn, ring.turn_positions)
    .check_laws(beads, even) succeeds
  expect SymMap<ring.Transform, List<Int>, List<Int>>.new(symmetries, ring.turn, ring.turn_overlay)
    .check_laws(beads, positions) succeeds
}
