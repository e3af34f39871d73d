// Making a grid from lines of text, which may hold the invisible U+FE0E and U+FE0F.

import symmap { SymMap }
import symmap/grid { Cell, Grid, Ragged }

type Moves = SymMap<grid.Transform, Grid<Char>, Cell>

test "a board of pasted stones has the shape that it shows, and its mirror image is found" {
  board = grid.from_lines(["⚫\u{fe0f}.", "⚪\u{fe0f}."])
  expect (board.height, board.width) == (2, 2) and board == grid.from_lines(["⚫.", "⚪."])

  var moves = Moves.new(grid.rotations_and_reflections(), grid.turn, grid.turn_cell)
  moves.put(board, Cell { row: 0, column: 1 })
  found = moves.get(grid.from_lines([".⚫\u{fe0f}", ".⚪\u{fe0e}"]))
  expect found?.value == Cell { row: 0, column: 0 } and found?.form_count == 8
}

test "a selector doesn't count toward its line's length" {
  expect grid.from_lines(["⚫\u{fe0f}.", ".."]).rows() == [['⚫', '.'], ['.', '.']]
  expect grid.from_lines(["⚫\u{fe0f}", ".."]) fails Ragged { row: 1 }
}

test "a selector makes no cell, wherever it stands" {
  expect grid.from_lines(["\u{fe0f}a\u{fe0f}\u{fe0f}b\u{fe0e}"]).rows() == [['a', 'b']]
  expect grid.from_lines(["\u{fe0f}"]) == grid.from_lines([""])
}

test "a flag is two cells" {
  expect grid.from_lines(["\u{1f1eb}\u{1f1f7}"]).rows() == [['\u{1f1eb}', '\u{1f1f7}']]
}

test "a selector that's given as an item is kept" {
  expect Grid<Char>.from_rows([['⚫', '\u{fe0f}']]).rows() == [['⚫', '\u{fe0f}']]
  expect Grid<Char>.filled(1, 1, '\u{fe0e}').items == ['\u{fe0e}']
}

type Other = Char where it != '\u{fe0e}' and it != '\u{fe0f}'
type Typed = cell(Other) | text_selector | emoji_selector

// These are short, so that a board's lines often have the same number of cells.
type Line = List<Typed> where it.size <= 5
type Lines = List<Line> where it.size <= 3

test "lines make the grid of their other characters, or fail as those do" (typed: Lines) {
  var lines = List<Text>(), rows = List<List<Char>>()
  for keys in typed {
    var line = "", row = List<Char>()
    for key in keys {
      match key {
        :cell(other) => {
          line.push_char(other)
          row.push(other)
        }
        :text_selector => line.add("\u{fe0e}")
        :emoji_selector => line.add("\u{fe0f}")
      }
    }

    lines.push(line)
    rows.push(row)
  }

  texts = lines.map(line => line[..])
  if rows.find_where(row => row.size != rows[0].size) is some(first_ragged) {
    expect grid.from_lines(texts) fails Ragged { row } and row == first_ragged
  } else {
    expect grid.from_lines(texts).rows() == rows
  }
}

// These blocks have the combining accents, the joiners, the other selectors and the skin tones.
test "each other character that modifies its neighbor is a cell" {
  (low, high) = each(
    (0x300, 0x36f),
    (0x2000, 0x20ff),
    (0xfe00, 0xfe0d),
    (0xfe10, 0xfeff),
    (0x1f3fb, 0x1f3ff),
    (0xe0000, 0xe01ef),
  )
  for code in low..=high {
    other = Char.of(u32(code)) else panic("these are all characters")
    expect grid.from_lines(["⚫{other}"]).rows() == [['⚫', other]]
  }
}
