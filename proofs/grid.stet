// Turning a grid, a cell, a set of cells or an overlay obeys the laws that a map relies on.

part of grid

pub proof fn cells_obey_laws(first: Transform, second: Transform, grid: Grid<Int>, cell: Cell) {
  claim turn_cell(:identity, grid, cell) == cell
  claim turn_cell(second, turn(first, grid), turn_cell(first, grid, cell))
    == turn_cell(compose(first, second), grid, cell)
}

pub proof fn grids_obey_laws(first: Transform, second: Transform, grid: Grid<Int>) {
  claim turn(:identity, grid) == grid
  claim turn(second, turn(first, grid)) == turn(compose(first, second), grid)

  once = turn(first, grid)
  twice = turn(second, once)
  direct = turn(compose(first, second), grid)
  prove every at in 0..twice.items.size { twice.items[at] == direct.items[at] } by {
    sources_compose(first, second, grid.height, grid.width, at)
  }
}

// If each item obeys the laws as it changes, so does its grid. The last three grids are what
// `turn_with` returns.
pub proof fn changing_grids_obey_laws(
  first: Transform,
  second: Transform,
  grid: Grid<Int>,
  turn_item: fn(Transform, Int) -> Int,
  once: Grid<Int>,
  twice: Grid<Int>,
  direct: Grid<Int>,
) {
  require every item in grid.items {
    turn_item(:identity, item) == item
      and turn_item(second, turn_item(first, item)) == turn_item(compose(first, second), item)
  }

  require is_turned_with(first, grid, turn_item, once),
    is_turned_with(second, once, turn_item, twice)
  require is_turned_with(compose(first, second), grid, turn_item, direct)
  claim if first == :identity { once == grid }
  claim twice == direct

  prove every at in 0..twice.items.size { twice.items[at] == direct.items[at] } by {
    sources_compose(first, second, grid.height, grid.width, at)
  }
}

pub proof fn overlays_obey_laws(
  first: Transform,
  second: Transform,
  grid: Grid<Int>,
  overlay: Grid<Int>,
) {
  claim turn_overlay(:identity, grid, overlay) == overlay
  claim turn_overlay(second, turn(first, grid), turn_overlay(first, grid, overlay))
    == turn_overlay(compose(first, second), grid, overlay)

  grids_obey_laws(first, second, overlay)
}

pub proof fn cell_sets_obey_laws(
  first: Transform,
  second: Transform,
  grid: Grid<Int>,
  cells: Set<Cell>,
) {
  claim turn_cells(:identity, grid, cells) == cells
  claim turn_cells(second, turn(first, grid), turn_cells(first, grid, cells))
    == turn_cells(compose(first, second), grid, cells)
}

// A map compares values by `==`, which ignores a Set's order, so turning one has to ignore it too.
pub proof fn equal_sets_turn_alike(
  transform: Transform,
  grid: Grid<Int>,
  one: Set<Cell>,
  other: Set<Cell>,
) {
  require one == other
  claim turn_cells(transform, grid, one) == turn_cells(transform, grid, other)
}

// A turning function that ignored its transformation would obey the laws too. This ties `turn` to
// `turn_cell`, which is proved to do what each transformation's name says.
pub proof fn a_cell_follows_its_item(transform: Transform, grid: Grid<Int>, cell: Cell) {
  require 0 <= cell.row < grid.height, 0 <= cell.column < grid.width

  spec turned = turn(transform, grid)
  spec moved = turn_cell(transform, grid, cell)

  claim 0 <= moved.row < turned.height and 0 <= moved.column < turned.width
  claim turned.at(moved) == grid.at(cell)

  index_splits(moved.row, moved.column, turned.height, turned.width)
}

proof fn sources_compose(first: Transform, second: Transform, height: Size, width: Size, at: Int) {
  require 0 <= at < height * width

  spec between = if first.swaps_axes {
    source(second, width, height, at)
  } else {
    source(second, height, width, at)
  }

  claim 0 <= between < height * width
  claim source(first, height, width, between) == source(compose(first, second), height, width, at)

  (rows, columns) = if first.swaps_axes { (width, height) } else { (height, width) }
  (last_rows, last_columns) = if second.swaps_axes { (columns, rows) } else { (rows, columns) }
  prove last_columns > 0 and 0 <= at / last_columns < last_rows
  row = spec_flipped(second.flips_top_bottom, at / last_columns, last_rows)
  column = spec_flipped(second.flips_left_right, at % last_columns, last_columns)
  if second.swaps_axes {
    index_splits(column, row, rows, columns)
  } else {
    index_splits(row, column, rows, columns)
  }
}

proof fn index_splits(row: Int, column: Int, height: Int, width: Int) {
  require 0 <= row < height, 0 <= column < width
  claim 0 <= row * width + column < height * width
  claim (row * width + column) / width == row and (row * width + column) % width == column
}
