// Making a grid from lines of text, which may hold the invisible U+FE0E and U+FE0F.

import symmap { SymMap }
import symmap/grid { Cell, Grid, Ragged }

type Moves = SymMap<grid.Transform, Grid<Char>, Cell>

test "a board of pasted stones has the shape that it shows, and its mirror image is found" {
  board = grid.from_lines(["⚫\u{fe0f}.", "⚪\u{fe0f}."])
  expect (board.height, board.width) == (2, 2) and board == grid.from_lines(["⚫.", "⚪."])

  var moves = Moves.new(grid.rotations_and_reflections(), grid.turn, grid.turn_cell)
  moves.put(board, Cell { row: 0, column: 1 })
  found = moves.get(grid.from_lines([".⚫\u{fe0f}", ".⚪\u{fe0e}"]))
  expect found?.value == Cell { row: 0, column: 0 } and found?.form_count == 8
}

test "a selector doesn't count toward its line's length" {
  expect grid.from_lines(["⚫\u{fe0f}.", ".."]).rows() == [['⚫', '.'], ['.', '.']]
  expect grid.from_lines(["⚫\u{fe0f}", ".."]) fails Ragged { row: 1 }
}

test "a selector makes no cell, wherever it stands" {
  expect grid.from_lines(["\u{fe0f}a\u{fe0f}\u{fe0f}b\u{fe0e}"]).rows() == [['a', 'b']]
  expect grid.from_lines(["\u{fe0f}"]) == grid.from_lines([""])
}

test "a flag is two cells" {
  expect grid.from_lines(["\u{1f1eb}\u{1f1f7}"]).rows() == [['\u{1f1eb}', '\u{1f1f7}']]
}

test "a selector that's given as an item is kept" {
  expect Grid<Char>.from_rows([['⚫', '\u{fe0f}']]).rows() == [['⚫', '\u{fe0f}']]
  expect Grid<Char>.filled(1, 1, '\u{fe0e}').items == ['\u{fe0e}']
}
