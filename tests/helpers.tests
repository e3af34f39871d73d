// What several files of tests share, for making keys and groups and for checking groups and maps.

import symmap { SymMap }
import symmap/grid { Cell, Grid, Tile }
import symmap/group { Group }
import symmap/pair { Pair }
import symmap/ring

pub fn numbered(size: Size) -> List<Int> { List.filled_by(size, at => at) }

// The numbers go row by row.
pub fn numbered_grid(height: Size, width: Size) -> Grid<Int> {
  var board = Grid.filled(height, width, 0)
  for number, cell in board.cells() { board.at(cell) = number }
  expect board.items == numbered(height * width)
  board
}

// Lists every sequence of this many of the items.
pub fn sequences<Item: Copy + Owned>(items: [Item], size: Size) -> List<List<Item>> {
  var all: List<List<Item>> = [[]]
  for _ in 0..size {
    all = all.flat_map(start => items.map(item => start + [item]))
  }

  all
}

// The labels go clockwise from the top.
pub fn tile<Label: Copy + Owned>(labels: [Label]) -> Tile<Label> {
  Tile { top: labels[0], right: labels[1], bottom: labels[2], left: labels[3] }
}

pub fn one_tile_grids(colors: [Int]) -> List<Grid<Tile<Int>>> {
  sequences(colors, 4).map(labels => Grid.filled(1, 1, tile(labels)))
}

pub fn add_thirds(first: Int, second: Int) -> Int { (first + second) % 3 }

// Thirds of a turn. This group doesn't list its identity first.
pub fn thirds() -> Group<Int> { Group.of([1, 2, 0], add_thirds) }

// Rings, recolorings and pairs skip the checks in `Group.of`, which has to find the same group.
pub fn expect_passes_group_checks<T: Key + Copy + Owned>(made: Group<T>) {
  checked = Group.of(made.transforms, made.compose)
  expect checked.transforms == made.transforms and checked.identity == made.identity
  for transform in made.transforms { expect checked.inverse(transform) == made.inverse(transform) }
}

// Makes a map whose halves both turn the grid, so their order may matter.
pub fn turned_twice(
  firsts: Group<grid.Transform>,
  seconds: Group<grid.Transform>,
) -> SymMap<Pair<grid.Transform, grid.Transform>, Grid<Char>, Cell> {
  SymMap.new(
    pair.of(firsts, seconds),
    pair.turn(_, _, grid.turn, grid.turn),
    pair.turn_value(_, _, _, grid.turn, grid.turn_cell, grid.turn_cell),
  )
}

// Each key is its own value, so whichever form was written last, a key has to read back as itself.
pub fn count_entries<T: Key + Copy + Owned, K: Key + Ordered + Copy + Owned>(
  symmetries: Group<T>,
  take turn_key: fn(T, K) -> K,
  take turn_value: fn(T, K, K) -> K,
  keys: [K],
) -> Int {
  var map = SymMap.new(symmetries, turn_key, turn_value), forms = 0
  for key in keys { expect map.put(key, key) succeeds }
  for key in keys { expect map.get(key)?.value == key }
  map.each((key, _) => forms += map.get(key)?.form_count else panic("it was just visited"))
  expect forms == keys.size
  map.size()
}

pub fn entries<T: Key + Copy + Owned, K: Key + Ordered + Copy + Owned, V: Equal + Copy + Owned>(
  map: SymMap<T, K, V>,
) -> List<(K, V)> {
  var visited = List<(K, V)>()
  map.each((key, value) => visited.push((key, value)))
  visited
}

// Each expected entry has its ring written as text.
pub fn expect_visits(map: SymMap<ring.Transform, List<Char>, Int>, expected: [(Text, Int)]) {
  expect entries(map) == expected.map(((beads, number)) => (beads.char_list(), number))
}
