// The ready-made actions are proved to obey the laws in calls that return. These show that they do
// return, through the check that users run on their own.

import symmap { SymMap }
import symmap/grid { Cell, Grid }
import symmap/ring
import ./helpers { numbered, numbered_grid }

type Side = Int where 0 <= it <= 4
type Nearby = Int where -2 <= it <= 6
type Beads = List<Int> where 1 <= it.size <= 8

test "sets of cells and overlays pass check_laws" (
  height: Side,
  width: Side,
  places: List<(Nearby, Nearby)>,
) {
  symmetries = grid.rotations_and_reflections()
  board = numbered_grid(height, width)
  cells = Set.of(places.map(((row, column)) => Cell { row, column }))
  expect SymMap<grid.Transform, Grid<Int>, Set<Cell>>.new(symmetries, grid.turn, grid.turn_cells)
    .check_laws(board, cells) succeeds

  // This has an item for each corner of a cell, so it's larger than its key.
  corners = numbered_grid(height + 1, width + 1)
  overlays =
    SymMap<grid.Transform, Grid<Int>, Grid<Int>>.new(symmetries, grid.turn, grid.turn_overlay)
  expect overlays.check_laws(board, board) succeeds
  expect overlays.check_laws(board, corners) succeeds
}

test "sets of positions and overlays pass check_laws" (beads: Beads) {
  symmetries = ring.rotations_and_reflections(beads.size)
  positions = numbered(beads.size)
  even = Set.of(positions.filter(at => beads[at] % 2 == 0))
  expect SymMap<ring.Transform, List<Int>, Set<Int>>.new(symmetries, ring.turn, ring.turn_positions)
    .check_laws(beads, even) succeeds
  expect SymMap<ring.Transform, List<Int>, List<Int>>.new(symmetries, ring.turn, ring.turn_overlay)
    .check_laws(beads, positions) succeeds
}
