// Merging one map into another.

import sim
import symmap { SymMap }
import tasks
import symmap/grid { Cell, Grid }
import symmap/group { Group }
import symmap/ring
import ./helpers { entries, expect_visits, sequences }

type Moves = SymMap<grid.Transform, Grid<Char>, Cell>
type Numbers = SymMap<ring.Transform, List<Char>, Int>

fn one_move(symmetries: Group<grid.Transform>, board: Grid<Char>, row: Int, column: Int) -> Moves {
  var map = Moves.new(symmetries, grid.turn, grid.turn_cell)
  map.put(board, Cell { row, column })
  map
}

fn my_board() -> Grid<Char> { grid.from_lines(["XX.", "O..", "O.."]) }

fn numbers(size: ring.RingSize, writes: [(Text, Int)]) -> Numbers {
  var map = Numbers.new(ring.rotations(size), ring.turn, symmap.unchanged)
  for (beads, number) in writes { map.put(beads.char_list(), number) }
  map
}

fn my_numbers() -> Numbers { numbers(3, [("cab", 1), ("baa", 2)]) }
fn other_numbers() -> Numbers { numbers(3, [("cba", 3), ("bca", 4), ("bab", 5)]) }

test "a new entry comes in, and my own and the other map stay as they were" {
  other_board = grid.from_lines(["XO.", "...", "..."])
  var mine = one_move(grid.rotations_and_reflections(), my_board(), 0, 2)
  other = one_move(grid.rotations_and_reflections(), other_board, 1, 0)
  before = mine.get(my_board())
  expect mine.merge(other) == 1
  expect mine.size() == 2 and mine.get(my_board()) == before

  found = mine.get(grid.from_lines(["..X", "..O", "..."]))
  expect found?.value == Cell { row: 0, column: 1 } and found?.form_count == 8
  expect other.size() == 1 and not other.has(my_board())
}

test "an incoming value replaces mine for another form of its key" {
  other_board = grid.from_lines(["OOX", "..X", "..."])
  var mine = one_move(grid.rotations_and_reflections(), my_board(), 0, 2)
  expect mine.merge(one_move(grid.rotations_and_reflections(), other_board, 2, 1)) == 0
  expect mine.size() == 1 and mine.get(my_board())?.value == Cell { row: 1, column: 2 }
}

test "a replaced entry keeps its place, new ones follow, and a second merge changes nothing" {
  var mine = my_numbers()
  other = other_numbers()
  for new_count in [2, 0] {
    expect mine.merge(other) == new_count
    expect_visits(mine, [("abc", 4), ("aab", 2), ("acb", 3), ("abb", 5)])
  }
}

test "merged maps stay separate" {
  var mine = my_numbers(), other = other_numbers()
  mine.merge(other)
  expect mine.remove("cba".char_list()) == 3
  other.put("bab".char_list(), 9)
  expect other.get("cba".char_list())?.value == 3 and mine.get("bab".char_list())?.value == 5
}

test "either map may be empty" {
  var mine = my_numbers(), empty = numbers(3, [])
  expect mine.merge(empty) == 0
  expect_visits(mine, [("abc", 1), ("aab", 2)])
  expect empty.merge(numbers(3, [])) == 0
  expect empty.merge(other_numbers()) == 3
  expect_visits(empty, [("acb", 3), ("abc", 4), ("abb", 5)])
}

test "merging a map into itself changes nothing" {
  var mine = my_numbers()
  expect mine.merge(mine) == 0
  expect_visits(mine, [("abc", 1), ("aab", 2)])
}

test "only the rings that I lacked are counted" {
  var mine = numbers(6, []), other = numbers(6, [])
  for beads in sequences(['b', 'w'], 6) {
    black_count = beads.count(bead => bead == 'b')
    if black_count <= 3 { mine.put(beads, 1) }
    if black_count >= 3 { other.put(beads, 2) }
  }

  expect mine.size() == 9 and other.size() == 9
  expect mine.merge(other) == 5
  expect mine.size() == 14
  expect entries(mine).count(((_, number)) => number == 1) == 5
  expect entries(mine).count(((_, number)) => number == 2) == 9
}

// In the rest, the other map has my map's type, but another group or other functions.

test "the other map's group may be in another order" {
  reordered = Group.of(grid.Transform.all.reversed(), grid.compose)
  board = grid.turn(each(grid.Transform.all), my_board())
  var mine = one_move(grid.rotations_and_reflections(), my_board(), 0, 2)
  expect mine.merge(one_move(reordered, board, 0, 1)) == 0
  expect mine.get(board)?.value == Cell { row: 0, column: 1 }
}

test "an entry from a larger group comes in with just the key that it was written with" {
  board = grid.turn(each(grid.Transform.all), my_board())
  var mine = Moves.new(grid.mirror(), grid.turn, grid.turn_cell)
  expect mine.merge(one_move(grid.rotations_and_reflections(), board, 0, 2)) == 1
  expect entries(mine) == entries(one_move(grid.mirror(), board, 0, 2))
}

test "entries that only my group relates count once, and the last one's value is kept" {
  var mine = Numbers.new(ring.rotations_and_reflections(3), ring.turn, symmap.unchanged)
  for new_count in [2, 0] {
    expect mine.merge(other_numbers()) == new_count
    expect_visits(mine, [("abc", 4), ("abb", 5)])
  }
}

test "a ring and its reflection become one entry, with the later one's value" {
  var mine = Numbers.new(ring.rotations_and_reflections(3), ring.turn, symmap.unchanged)
  expect mine.merge(numbers(3, [("abc", 1), ("acb", 2)])) == 1
  expect mine.get("abc".char_list())?.value == 2
}

test "the value that's kept is the last that the part visits, and not the last that was written" {
  var part = numbers(3, [("aab", 9), ("abc", 1), ("acb", 2)])
  part.remove("aab".char_list())
  var book = Numbers.new(ring.rotations_and_reflections(3), ring.turn, symmap.unchanged)
  expect book.merge(part) == 1
  expect book.get("abc".char_list())?.value == 1
}

fn stay(_transform: ring.Transform, beads: List<Char>) -> List<Char> { beads }

test "an entry is filed by my turn_key" {
  var mine = my_numbers(), other = Numbers.new(ring.rotations(3), stay, symmap.unchanged)
  other.put("bca".char_list(), 4)
  expect mine.merge(other) == 0
  expect_visits(mine, [("abc", 4), ("aab", 2)])
}

// Moves each bead's color along the palette.
fn shift(transform: ring.Transform, beads: List<Char>, palette: Set<Char>) -> List<Char> {
  beads.map(bead => {
    at = palette.keys().find(bead) else panic("each bead is in the palette")
    palette.key_at((at + transform.steps) % palette.size)
  })
}

fn shifted_by(colors: Str) -> SymMap<ring.Transform, List<Char>, List<Char>> {
  turn = shift(_, _, Set.of(colors.char_list()))
  SymMap.new(ring.rotations(3), turn, symmap.as_value(turn))
}

test "functions that compare as equal may still turn differently" {
  var mine = shifted_by("abc"), other = shifted_by("acb")
  expect mine.turn_key == other.turn_key and mine.turn_value == other.turn_value
  other.put(['b'], ['c'])
  expect mine.merge(other) == 1
  expect mine.get(['b'])?.value == ['c']
}

test "one value that lacks a symmetry in my map refuses the whole merge" {
  var other = each(
    Moves.new(grid.rotations(), grid.turn, grid.turn_cell),
    Moves.new(grid.rotations_and_reflections(), grid.turn, symmap.unchanged),
  )
  other.put(my_board(), Cell { row: 1, column: 1 })
  other.put(grid.from_lines(["X..", "...", "..."]), Cell { row: 0, column: 1 })

  var mine = one_move(grid.rotations_and_reflections(), my_board(), 0, 2)
  before = entries(mine)
  expect mine.merge(other) fails :lacks_symmetry(:transpose)
  expect entries(mine) == before
}

test "merging in a ring of another size panics" {
  sim.allow_panics(1)
  expect tasks.isolated(() => {
    var mine = my_numbers()
    mine.merge(numbers(4, [("abcd", 1)]))
  }) fails tasks.StopReport(_)
}
