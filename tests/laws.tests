// What `check_laws` finds, what it passes and what it can miss.

import symmap { BrokenLaw, SymMap, unchanged }
import symmap/grid { Cell, Grid }
import symmap/pair { Pair }
import symmap/recolor { Recoloring }
import symmap/ring
import ./helpers { add_thirds, numbered, numbered_grid, thirds, turned_twice }
import ./word_helpers { directions, forget, halve, positions, turn_position, turn_word }

fn turn_and_lower(is_backward: Bool, word: Text) -> Text {
  turn_word(is_backward, word).lower_ascii()
}

fn add_letter(is_backward: Bool, word: Text) -> Text {
  if is_backward { word + "s" } else { word }
}

test "check_laws finds each way to disagree with the group" {
  positions().check_laws("stop", 1)
  expect SymMap.new(directions(), turn_and_lower, turn_position)
    .check_laws("Stop", 1) fails :identity_changes_key
  expect SymMap.new(directions(), turn_word, forget)
    .check_laws("stop", 1) fails :identity_changes_value
  expect SymMap.new(directions(), add_letter, turn_position)
    .check_laws("stop", 1) fails :key_composes_wrongly(true, true)
  expect SymMap.new(directions(), turn_word, halve)
    .check_laws("stop", 1) fails :value_composes_wrongly(true, true)
}

// This wrongly stays put for two thirds of a turn from 1.
fn stick(turn: Int, at: Int) -> Int {
  if (turn, at) == (2, 1) { at } else { add_thirds(turn, at) }
}

fn stick_value(turn: Int, _key: Int, at: Int) -> Int { stick(turn, at) }

// Reading backward is its own inverse, so this uses thirds of a turn to tell the two apart.
test "a failure names its transformations in the order that they were done" {
  expect SymMap<Int, Int, Int>.new(thirds(), stick, unchanged)
    .check_laws(0, 0) fails :key_composes_wrongly(1, 2)

  map = SymMap.new(thirds(), add_thirds, stick_value)
  expect map.check_laws(0, 0) fails :value_composes_wrongly(1, 2)
}

test "a broken law says what's wrong" {
  expect "{BrokenLaw<Int>.identity_changes_key}" == "the identity changes the key"
  expect "{BrokenLaw<Int>.identity_changes_value}" == "the identity changes the value"
  expect "{BrokenLaw<Int>.key_composes_wrongly(1, 2)}" == "turn_key disagrees with compose(1, 2)"
  expect "{BrokenLaw<Int>.value_composes_wrongly(1, 2)}"
    == "turn_value disagrees with compose(1, 2)"
}

test "check_laws finds halves whose order matters, to the key or only to the value" {
  cells = turned_twice(grid.mirror(), grid.rotations())
  expect cells.check_laws(grid.from_lines(["ab", "cd"]), Cell {
    row: 0,
    column: 0,
  }) fails :key_composes_wrongly(_, _)

  expect cells.check_laws(grid.from_lines(["..", ".."]), Cell {
    row: 0,
    column: 0,
  }) fails :value_composes_wrongly(_, _)
}

// The ready-made turning functions are proved to obey the laws in calls that return. The next two
// tests show that they do return.

type Side = Int where 0 <= it <= 4
type Nearby = Int where -2 <= it <= 6
type Beads = List<Int> where 1 <= it.size <= 8

test "sets of cells and overlays pass check_laws" (
  height: Side,
  width: Side,
  places: List<(Nearby, Nearby)>,
) {
  symmetries = grid.rotations_and_reflections()
  board = numbered_grid(height, width)
  cells = Set.of(places.map(((row, column)) => Cell { row, column }))
  expect SymMap<grid.Transform, Grid<Int>, Set<Cell>>.new(symmetries, grid.turn, grid.turn_cells)
    .check_laws(board, cells) succeeds

  // This has an item for each corner of a cell, so it's larger than its key.
  corners = numbered_grid(height + 1, width + 1)
  overlays =
    SymMap<grid.Transform, Grid<Int>, Grid<Int>>.new(symmetries, grid.turn, grid.turn_overlay)
  expect overlays.check_laws(board, board) succeeds
  expect overlays.check_laws(board, corners) succeeds
}

test "sets of positions and overlays pass check_laws" (beads: Beads) {
  symmetries = ring.rotations_and_reflections(beads.size)
  places = numbered(beads.size)
  even = Set.of(places.filter(at => beads[at] % 2 == 0))
  expect SymMap<ring.Transform, List<Int>, Set<Int>>.new(symmetries, ring.turn, ring.turn_positions)
    .check_laws(beads, even) succeeds
  expect SymMap<ring.Transform, List<Int>, List<Int>>.new(symmetries, ring.turn, ring.turn_overlay)
    .check_laws(beads, places) succeeds
}

// The rest follow README.md's advice on checking the laws.

test "a symmetric key can hide halves whose order matters" {
  cells = turned_twice(grid.mirror(), grid.rotations())
  board = grid.from_lines(["XO.", "...", ".OX"])
  expect cells.canonical(board).reached_by.size == 2
  expect cells.check_laws(board, Cell { row: 1, column: 1 }) succeeds
}

test "the suggested keys have no symmetry, and show those halves with any cell" {
  cells = turned_twice(grid.mirror(), grid.rotations())
  board = each(grid.from_lines(["abc", "def"]), grid.from_lines(["abc", "a..", "..."]))
  expect cells.canonical(board).reached_by.size == 1
  for cell in board.cells() {
    expect cells.check_laws(board, cell) fails :key_composes_wrongly(_, _)
  }
}

test "the eight turns with three colors are checked with no added time" {
  var moves = SymMap<Pair<grid.Transform, Recoloring<Char>>, Grid<Char>, Cell>.new(
    pair.of(grid.rotations_and_reflections(), recolor.permutations(['a', 'b', 'c'])),
    pair.turn(_, _, grid.turn, recolor.turn_grid),
    pair.turn_value(_, _, _, grid.turn, grid.turn_cell, symmap.unchanged),
  )
  board = grid.from_lines(["abc", "a..", "..."])
  expect moves.canonical(board).reached_by.size == 1
  expect moves.check_laws(board, Cell { row: 0, column: 1 }) succeeds

  moves.put(board, Cell { row: 0, column: 1 })
  expect moves.get(board)?.form_count == 48 and moves.group.transforms.size == 48
}
