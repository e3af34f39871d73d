// Fills maps with every black and white key of a size, and compares the number of entries with what
// Burnside's lemma gives. These keys are larger than the model's, and there are thousands of them.

import symmap/grid { Grid }
import symmap/group { Group }
import symmap/ring
import ./helpers { count_entries, sequences }

fn count_boards(symmetries: Group<grid.Transform>, height: Size, width: Size) -> Int {
  boards = sequences([0, 1], height * width).map(pattern => {
    var board = Grid.filled(height, width, 0)
    for at, cell in board.cells() { board.at(cell) = pattern[at] }
    board
  })

  count_entries(symmetries, grid.turn, grid.turn_overlay, boards)
}

fn count_rings(symmetries: Group<ring.Transform>) -> Int {
  rings = sequences([0, 1], symmetries.identity.size)
  count_entries(symmetries, ring.turn, ring.turn_overlay, rings)
}

test "a map of every board has the known number of entries" {
  expect count_boards(grid.rotations_and_reflections(), 3, 3) == 102
  expect count_boards(grid.rotations(), 3, 3) == 140
  expect count_boards(grid.flips(), 3, 4) == 1120
  expect count_boards(grid.mirror(), 3, 4) == 2080
  expect count_boards(grid.rotations_and_reflections(), 4, 4) == 8548
}

test "a map of every necklace or bracelet has the known number of entries" {
  expect count_rings(ring.rotations(12)) == 352
  expect count_rings(ring.rotations_and_reflections(12)) == 224
  expect count_rings(ring.rotations_and_reflections(13)) == 380
}
