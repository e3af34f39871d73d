// Maps with two symmetries at once. The paired groups themselves are tested in ../pair.tests.

import symmap { SymMap }
import symmap/grid { Cell, Grid, Tile }
import symmap/group { Group }
import symmap/pair { Pair }
import symmap/recolor { Recoloring }
import symmap/ring
import ./helpers { count_entries, entries, one_tile_grids, sequences, turned_twice }

type Symmetry = Pair<grid.Transform, Recoloring<Char>>
type Positions<V: Equal + Copy + Owned> = SymMap<Symmetry, Grid<Char>, V>

fn positions<V: Equal + Copy + Owned>(
  take turn_value: fn(grid.Transform, Grid<Char>, V) -> V,
  take recolor_value: fn(Recoloring<Char>, Grid<Char>, V) -> V,
) -> Positions<V> {
  SymMap.new(
    pair.of(grid.rotations_and_reflections(), recolor.permutations(['X', 'O'])),
    pair.turn(_, _, grid.turn, recolor.turn_grid),
    pair.turn_value(_, _, _, grid.turn, turn_value, recolor_value),
  )
}

data Move { cell: Cell, player: Char }

fn move_at(row: Int, column: Int, player: Char) -> Move {
  Move { cell: Cell { row, column }, player }
}

fn turn_move(transform: grid.Transform, board: Grid<Char>, move: Move) -> Move {
  Move { ..move, cell: grid.turn_cell(transform, board, move.cell) }
}

fn recolor_move(recoloring: Recoloring<Char>, _board: Grid<Char>, move: Move) -> Move {
  Move { ..move, player: recolor.turn_item(recoloring, move.player) }
}

test "a move's cell turns, and its player is recolored" {
  var moves = positions(turn_move, recolor_move)
  board = grid.from_lines(["XX.", "O..", "..."])
  moves.put(board, move_at(0, 2, 'X'))
  found = moves.get(grid.from_lines([".XO", "..O", "..."])) else panic("it's a form of the board")
  expect found.value == move_at(2, 2, 'O') and found.form_count == 16
  expect found.transform.first == :flip_top_bottom
  expect found.transform.second == moves.group.identity.second

  expect entries(moves) == [(grid.from_lines(["...", "..O", ".XO"]), move_at(0, 2, 'O'))]
  expect moves.check_laws(board, move_at(0, 2, 'X')) succeeds
}

test "a value has to have a symmetry that needs both halves" {
  var winners = positions<Char>(symmap.unchanged, symmap.as_value(recolor.turn_item))
  board = grid.from_lines(["X.O", "...", "..."])
  winners.put(board, '.')
  expect winners.get(board)?.value == '.' and winners.get(board)?.form_count == 8

  var refusal = ""
  winners.put(board, 'X') catch :lacks_symmetry(both) { refusal = "{both}" }
  expect refusal == "(flip_left_right, recolor(X to O, O to X))"
  expect winners.get(board)?.value == '.'
}

test "a merged winner is recolored to match my board" {
  var mine = positions<Char>(symmap.unchanged, symmap.as_value(recolor.turn_item))
  var other = positions<Char>(symmap.unchanged, symmap.as_value(recolor.turn_item))
  board = grid.from_lines([".XO", ".XO", "..O"])
  mine.put(board, '.')
  other.put(grid.from_lines(["XXX", "OO.", "..."]), 'X')
  expect mine.merge(other) == 0
  expect mine.get(board)?.value == 'O' and mine.get(board)?.form_count == 16
}

test "the second half may leave values unchanged" {
  var cells = positions<Cell>(grid.turn_cell, symmap.unchanged)
  cells.put(grid.from_lines(["XX.", "O.."]), Cell { row: 0, column: 2 })
  expect cells.get(grid.from_lines(["XO", ".O", ".."]))?.value == Cell { row: 2, column: 1 }
}

fn count_necklaces(turns: Group<ring.Transform>, colors: [Int]) -> Int {
  count_entries(
    pair.of(turns, recolor.permutations(colors)),
    pair.turn(_, _, ring.turn, recolor.turn_list),
    pair.turn_value(_, _, _, ring.turn, ring.turn_overlay, symmap.as_value(recolor.turn_list)),
    sequences(colors, turns.identity.size),
  )
}

test "necklaces with interchangeable colors make the known number of entries" {
  expect count_necklaces(ring.rotations(8), [0, 1]) == 20
  expect count_necklaces(ring.rotations_and_reflections(8), [0, 1]) == 18
  expect count_necklaces(ring.rotations(6), [0, 1, 2]) == 26
  expect count_necklaces(ring.rotations_and_reflections(6), [0, 1, 2]) == 22
}

test "the 81 tiles in three interchangeable colors make 6 entries with rotations" {
  expect count_entries<Pair<grid.Transform, Recoloring<Int>>, Grid<Tile<Int>>>(
    pair.of(grid.rotations(), recolor.permutations([0, 1, 2])),
    pair.turn(_, _, grid.turn_with(_, _, grid.turn_tile), recolor.turn_tiles),
    symmap.as_value(pair.turn(_, _, grid.turn_with(_, _, grid.turn_tile), recolor.turn_tiles)),
    one_tile_grids([0, 1, 2]),
  ) == 6
}

test "a pair of pairs turns keys and values by all three" {
  players = pair.of(grid.mirror(), recolor.permutations(['X', 'O']))
  inner = positions<Char>(symmap.unchanged, symmap.as_value(recolor.turn_item))
  var marks = SymMap<Pair<Symmetry, Recoloring<Char>>, Grid<Char>, Char>.new(
    pair.of(players, recolor.permutations(['a', 'b'])),
    pair.turn(_, _, inner.turn_key, recolor.turn_grid),
    pair.turn_value(_, _, _, inner.turn_key, inner.turn_value, symmap.as_value(recolor.turn_item)),
  )
  (written, expected) = each(('X', 'O'), ('a', 'b'))
  marks.put(grid.from_lines(["Xa."]), written)
  found = marks.get(grid.from_lines([".bO"]))
  expect found?.value == expected and found?.form_count == 8
  expect marks.check_laws(grid.from_lines(["Xa."]), written) succeeds
}

// Transposing changes the grid's shape, and where the half turn puts a cell depends on that.
test "the second half is given the key as the first half left it" {
  var cells = turned_twice(
    Group.generated_by([grid.Transform.transpose], grid.compose),
    Group.generated_by([grid.Transform.rotate_180], grid.compose),
  )
  (board, cell) = (grid.from_lines(["abc", "def"]), Cell { row: 0, column: 0 })
  cells.put(board, cell)
  expect cells.get(grid.from_lines(["fc", "eb", "da"]))?.value == Cell { row: 2, column: 1 }
  expect cells.check_laws(board, cell) succeeds
}
