// Directions as a key's items, as an overlay's and as whole values.

import symmap { Found, SymMap }
import symmap/grid { Cell, Direction, Grid, down, left, right, up }
import ./helpers { count_entries, sequences }

type Arrows<V: Equal + Copy + Owned> = SymMap<grid.Transform, Grid<Direction>, V>

test "directions are ordered and shown clockwise from up" {
  expect "{[left, up, down, right].sorted()}" == "[up, right, down, left]"
}

test "a turned grid of arrows is found, and its direction turns with it" {
  var arrows = Arrows<Direction>.new(
    grid.rotations_and_reflections(),
    grid.turn_with(_, _, grid.turn_direction),
    symmap.as_value(grid.turn_direction),
  )
  arrows.put(Grid.from_rows([[up, right]]), left)
  expect arrows.get(Grid.from_rows([[right], [down]]))
    == Found { value: up, transform: grid.Transform.rotate_90, form_count: 8 }
  expect arrows.get(Grid.from_rows([[left, up]]))
    == Found { value: right, transform: grid.Transform.flip_left_right, form_count: 8 }
  expect not arrows.has(Grid.from_rows([[right, up]]))
}

test "a map of every 2 by 2 grid of directions has the known number of entries" {
  boards = sequences([up, right, down, left], 4)
    .map(items => Grid.from_rows([copy items[..2], copy items[2..]]))
  (symmetries, count) = each((grid.rotations_and_reflections(), 39), (grid.rotations(), 70))
  expect boards.size == 256
  expect count_entries(
    symmetries,
    grid.turn_with(_, _, grid.turn_direction),
    grid.turn_overlay_with(_, _, _, grid.turn_direction),
    boards,
  ) == count
}

fn neighbor(cell: Cell, direction: Direction) -> Cell {
  steps = Map.of_pairs([(up, (-1, 0)), (right, (0, 1)), (down, (1, 0)), (left, (0, -1))])
  (rows, columns) = steps[direction]
  Cell { row: cell.row + rows, column: cell.column + columns }
}

test "a turned direction points at the turned neighbor" {
  (transform, direction) = (each(grid.Transform.all), each(up, right, down, left))
  board = Grid.filled(2, 3, 0)
  for cell in board.cells() {
    expect neighbor(
      grid.turn_cell(transform, board, cell),
      grid.turn_direction(transform, direction),
    ) == grid.turn_cell(transform, board, neighbor(cell, direction))
  }
}

test "grids and sets of directions pass check_laws" {
  exits = Arrows<Set<Direction>>.new(
    grid.rotations_and_reflections(),
    grid.turn_with(_, _, grid.turn_direction),
    symmap.as_value(grid.turn_directions),
  )
  board = Grid.from_rows([[up, right, right], [down, left, up]])
  for directions in sequences([up, right, down, left], each(0..=3)) {
    expect exits.check_laws(board, Set.of(directions)) succeeds
  }
}
