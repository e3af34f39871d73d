import sim
import tasks
import ./tests/helpers { numbered_grid }

test "each transformation does what its name says" {
  tile = from_lines(["abc", "def"])
  expect turn(:identity, tile) == tile
  expect turn(:rotate_90, tile) == from_lines(["da", "eb", "fc"])
  expect turn(:rotate_180, tile) == from_lines(["fed", "cba"])
  expect turn(:rotate_270, tile) == from_lines(["cf", "be", "ad"])
  expect turn(:flip_left_right, tile) == from_lines(["cba", "fed"])
  expect turn(:flip_top_bottom, tile) == from_lines(["def", "abc"])
  expect turn(:transpose, tile) == from_lines(["ad", "be", "cf"])
  expect turn(:anti_transpose, tile) == from_lines(["fc", "eb", "da"])
}

test "composing is doing one and then the other, even on a grid with no cells" {
  tile = numbered_grid(each(0..4), each(0..4))
  for first in Transform.all {
    for second in Transform.all {
      expect turn(compose(first, second), tile) == turn(second, turn(first, tile))
    }
  }
}

test "a cell follows its item" {
  tile = numbered_grid(each(1..5), each(1..5))
  transform = each(Transform.all)
  turned = turn(transform, tile)
  for cell in tile.cells() {
    expect turned.at(turn_cell(transform, tile, cell)) == tile.at(cell)
  }
}

test "sets of cells and overlays turn with their grid" {
  tile = numbered_grid(2, 3)
  cells = Set.of([Cell { row: 0, column: 0 }, Cell { row: -1, column: 2 }])
  expect turn_cells(:rotate_90, tile, cells)
    == Set.of([Cell { row: 0, column: 1 }, Cell { row: 2, column: 2 }])
  expect turn_overlay(:rotate_90, tile, from_lines(["#..", "..."]))
    == from_lines([".#", "..", ".."])
}

// The order decides which transformation a lookup reports for a symmetric key.
test "the ready-made sets are groups, with their rotations first" {
  turns: List<Transform> = [:identity, :rotate_90, :rotate_180, :rotate_270]
  expect rotations_and_reflections().transforms
    == turns + [:flip_left_right, :flip_top_bottom, :transpose, :anti_transpose]
  expect rotations().transforms == turns and rotations().inverse(:rotate_90) == :rotate_270
  expect flips().transforms == Transform.all.filter(transform => not transform.swaps_axes)
  expect mirror().transforms == [:identity, :flip_left_right]
}

test "a grid is built, edited and read back" {
  var board = Grid.filled(2, 3, 0)
  board.at(Cell { row: 1, column: 0 }) = 7
  expect board.rows() == [[0, 0, 0], [7, 0, 0]]
  expect Grid.from_rows(board.rows()) == board
  expect from_lines([]).cells().is_empty() and from_lines(["", ""]).rows().size == 2
}

test "cells are listed row by row" {
  expect numbered_grid(2, 3).cells().map(cell => (cell.row, cell.column))
    == [(0, 0), (0, 1), (0, 2), (1, 0), (1, 1), (1, 2)]
}

test "a grid with no cells still has a height and a width" {
  expect from_lines([]) == Grid<Char>.filled(0, 0, '.')
  expect from_lines(["", ""]) == Grid<Char>.filled(2, 0, '.')
  expect turn(:rotate_90, from_lines(["", ""])) == Grid<Char>.filled(0, 2, '.')
}

test "a grid with no cells turns at once, however long its other side is" {
  long = 1_000_000_000_000_000
  (wide, tall) = (Grid.filled(0, long, 0), Grid.filled(long, 0, 0))
  transform = each(Transform.all)
  expect (turn(transform, wide), turn(transform, tall))
    == if transform.swaps_axes { (tall, wide) } else { (wide, tall) }
}

test "rows of different lengths are refused" {
  expect from_lines(["ab", "é.", "c"]) fails Ragged { row: 2 }
  expect from_lines(["a", "bc", ""]) fails Ragged { row: 1 }
  expect "{Ragged { row: 2 }}" == "row 2 isn't the same length as row 0"
}

fn written(take board: Grid<Int>, cell: Cell) -> Grid<Int> {
  board.at(cell) = -1
  board
}

// Beside the middle row, a cell's index would still be within the items.
test "a cell that's just off any edge can't be read or written" {
  (row, column) = each((1, -1), (1, 4), (-1, 1), (3, 1))
  cell = Cell { row, column }
  sim.allow_panics(2)
  expect tasks.isolated(() => numbered_grid(3, 4).at(cell)) fails tasks.StopReport(_)
  expect tasks.isolated(() => written(numbered_grid(3, 4), cell)) fails tasks.StopReport(_)
}

test "a cell far off its grid can be turned, unless its new place doesn't fit an Int" {
  farthest = Cell { row: Int.min_value() + 2, column: Int.max_value() }
  expect turn_cell(:rotate_180, numbered_grid(2, 3), farthest)
    == Cell { row: Int.max_value(), column: Int.min_value() + 3 }

  beyond = Cell { row: farthest.row - 1, column: 0 }
  sim.allow_panics(1)
  expect tasks.isolated(
    () => turn_cell(:rotate_180, numbered_grid(2, 3), beyond)
  ) fails tasks.StopReport(_)
}
