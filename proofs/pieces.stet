// Directions and tiles stay in step with the cells of their grid, and obey the laws.

part of grid

// Whether one step in this direction leads from one cell to the other.
pub spec fn points(direction: Direction, from: Cell, to: Cell) -> Bool {
  (rows, columns) = (to.row - from.row, to.column - from.column)
  (direction == up and rows == -1 and columns == 0)
    or (direction == right and rows == 0 and columns == 1)
    or (direction == down and rows == 1 and columns == 0)
    or (direction == left and rows == 0 and columns == -1)
}

// Whether the tiles in two cells touch, and have the same label where they do.
pub spec fn sides_match(one: Tile<Int>, from: Cell, other: Tile<Int>, to: Cell) -> Bool {
  (points(up, from, to) and one.top == other.bottom)
    or (points(right, from, to) and one.right == other.left)
    or (points(down, from, to) and one.bottom == other.top)
    or (points(left, from, to) and one.left == other.right)
}

pub proof fn a_direction_keeps_pointing(
  transform: Transform,
  grid: Grid<Int>,
  direction: Direction,
  from: Cell,
  to: Cell,
) {
  claim points(
    turn_direction(transform, direction),
    turn_cell(transform, grid, from),
    turn_cell(transform, grid, to),
  ) == points(direction, from, to)
}

pub proof fn matching_tiles_still_match(
  transform: Transform,
  tiles: Grid<Tile<Int>>,
  from: Cell,
  to: Cell,
) {
  require 0 <= from.row < tiles.height, 0 <= from.column < tiles.width
  require 0 <= to.row < tiles.height, 0 <= to.column < tiles.width

  spec turned = turn_with(transform, tiles, turn_tile)
  spec new_from = turn_cell(transform, tiles, from)
  spec new_to = turn_cell(transform, tiles, to)

  claim sides_match(turned.at(new_from), new_from, turned.at(new_to), new_to)
    == sides_match(tiles.at(from), from, tiles.at(to), to)

  index_splits(new_from.row, new_from.column, turned.height, turned.width)
  index_splits(new_to.row, new_to.column, turned.height, turned.width)

  // Each tile moves with its cell.
  prove turn(transform, tiles).at(new_from) == tiles.at(from)
    and turn(transform, tiles).at(new_to) == tiles.at(to)

  // It's then turned where it lies.
  prove turned.at(new_from) == turn_tile(transform, tiles.at(from))
    and turned.at(new_to) == turn_tile(transform, tiles.at(to))
}

pub proof fn directions_obey_laws(first: Transform, second: Transform, direction: Direction) {
  claim turn_direction(:identity, direction) == direction
  claim turn_direction(second, turn_direction(first, direction))
    == turn_direction(compose(first, second), direction)
}

pub proof fn direction_sets_obey_laws(
  first: Transform,
  second: Transform,
  directions: Set<Direction>,
) {
  claim turn_directions(:identity, directions) == directions
  claim turn_directions(second, turn_directions(first, directions))
    == turn_directions(compose(first, second), directions)
}

pub proof fn tiles_obey_laws(first: Transform, second: Transform, tile: Tile<Int>) {
  claim turn_tile(:identity, tile) == tile
  claim turn_tile(second, turn_tile(first, tile)) == turn_tile(compose(first, second), tile)
}
