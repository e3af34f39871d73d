// Rectangular grids, and the ways to rotate and reflect them. Row 0 is the top, and column 0 is the
// left.

pub module

part pieces, proofs/grid, proofs/pieces

import ./group { Group }

// Rotations are clockwise. Each transformation is made of up to three steps, in this order.
pub table Transform | swaps_axes: Bool | flips_top_bottom: Bool | flips_left_right: Bool {
  identity          | false            | false                  | false
  rotate_90         | true             | false                  | true
  rotate_180        | false            | true                   | true
  rotate_270        | true             | true                   | false
  flip_left_right   | false            | false                  | true
  flip_top_bottom   | false            | true                   | false
  transpose         | true             | false                  | false
  anti_transpose    | true             | true                   | true
}

table from_steps(swaps_axes: Bool, flips_top_bottom: Bool, flips_left_right: Bool) -> Transform {
  false | false | false => :identity
  false | false | true  => :flip_left_right
  false | true  | false => :flip_top_bottom
  false | true  | true  => :rotate_180
  true  | false | false => :transpose
  true  | false | true  => :rotate_90
  true  | true  | false => :rotate_270
  true  | true  | true  => :anti_transpose
}

// Returns the transformation that does what `first` and then `second` do.
pub fn compose(first: Transform, second: Transform) -> Transform {
  // Swapping the axes turns each flip that came before it into the other kind.
  (top_bottom, left_right) = if second.swaps_axes {
    (first.flips_left_right, first.flips_top_bottom)
  } else {
    (first.flips_top_bottom, first.flips_left_right)
  }

  from_steps(
    first.swaps_axes != second.swaps_axes,
    top_bottom != second.flips_top_bottom,
    left_right != second.flips_left_right,
  )
}

// All eight transformations, as for a Go board or a tile that may be turned over.
pub fn rotations_and_reflections() -> Group<Transform> { known_group(Transform.all) }

// The four rotations, as for a tile that has to stay face up.
pub fn rotations() -> Group<Transform> {
  known_group([:identity, :rotate_90, :rotate_180, :rotate_270])
}

// The four transformations that keep any rectangle's width and height.
pub fn flips() -> Group<Transform> {
  known_group([:identity, :rotate_180, :flip_left_right, :flip_top_bottom])
}

// Only swapping left and right, as for Connect Four.
pub fn mirror() -> Group<Transform> { known_group([:identity, :flip_left_right]) }

fn known_group(transforms: [Transform]) -> Group<Transform> {
  Group.of(transforms, compose) catch _ { panic("each ready-made set is a group") }
}

pub data Cell { row: Int, column: Int }
Cell is Ordered

// The items are stored row by row. Grids are ordered by height, then width, and then items.
pub type Grid<Item: Copy + Owned> {
  pub readonly height: Size,
  pub readonly width: Size,
  pub readonly items: List<Item>,
} where items.size == height * width

Grid is Ordered

// This row isn't as long as the first one.
pub data Ragged { row: Int }

Ragged is Shown {
  fn text(self) -> Text { "row {@row} isn't the same length as row 0" }
}

pub fn Grid.filled(height: Size, width: Size, item: Item) -> Grid<Item> {
  Grid { height, width, items: List.filled(height * width, item) }
}

pub fn Grid.from_rows(rows: [List<Item>]) -> Grid<Item> fails Ragged {
  width = if rows.is_empty() { 0 } else { rows[0].size }
  var items = List<Item>()
  for row, row_items in rows {
    if row_items.size != width { fail Ragged { row } }
    items.extend(row_items)
  }

  Grid { height: rows.size, width, items }
}

// Makes a grid of characters, as in `from_lines(["#.", "##"])`. U+FE0E and U+FE0F make no cell,
// since they're invisible, and often come with a pasted emoji.
pub fn from_lines(lines: [Str]) -> Grid<Char> fails Ragged { Grid.from_rows(lines.map(row_of)) }

fn row_of(line: Str) -> List<Char> {
  var row = List<Char>()
  row.reserve(line.size)
  for item in line.chars {
    if item != '\u{fe0e}' and item != '\u{fe0f}' { row.push(item) }
  }

  row
}

// Returns the item itself, so that `board.at(cell) = 'X'` changes the grid.
pub fn Grid.at(self, cell: Cell) -> edit Item {
  require 0 <= cell.row < @height, 0 <= cell.column < @width

  @items[cell.row * @width + cell.column]
}

// Lists every cell, row by row.
pub fn Grid.cells(self) -> List<Cell> {
  List.filled_by(@items.size, index => Cell { row: index / @width, column: index % @width })
}

pub fn Grid.rows(self) -> List<List<Item>> {
  List.filled_by(@height, row => copy @items[row * @width..(row + 1) * @width])
}

// Changes each item where it lies.
internal fn Grid.map<Item: Copy + Owned>(self, change: fn(Item) -> Item) -> Grid<Item> {
  Grid { height: @height, width: @width, items: @items.map(change) }
}

// Rotates or reflects a grid. This is a map's `turn_key`.
pub fn turn<Item: Copy + Owned>(transform: Transform, grid: Grid<Item>) -> Grid<Item> {
  claim (result.height, result.width)
    == if transform.swaps_axes { (grid.width, grid.height) } else { (grid.height, grid.width) }
  claim every at, item in result.items {
    identical(some(item), grid.items.get(source(transform, grid.height, grid.width, at)))
  }

  (height, width) = if transform.swaps_axes {
    (grid.width, grid.height)
  } else {
    (grid.height, grid.width)
  }

  // A grid with no columns may have any number of rows, and the loop would visit them all.
  if width == 0 { return Grid { height, width, items: [] } }

  (row_stride, column_stride) = if transform.swaps_axes { (1, height) } else { (width, 1) }
  var items = List<Item>()
  items.reserve(grid.items.size)
  for row in 0..height {
    invariant items.size == row * width
    invariant every at, item in items {
      identical(some(item), grid.items.get(source(transform, grid.height, grid.width, at)))
    }

    start = flipped(transform.flips_top_bottom, row, height) * row_stride
    for column in 0..width {
      items.push(
        grid.items[start + flipped(transform.flips_left_right, column, width) * column_stride]
      )
    }
  }

  Grid { height, width, items }
}

// Says where a cell ends up when its grid is turned. This is the `turn_value` for one cell, such as
// a move. The cell may lie outside the grid, as a tile's neighbor does.
pub fn turn_cell<Item: Copy + Owned>(transform: Transform, grid: Grid<Item>, cell: Cell) -> Cell {
  claim moves(transform, grid.height, grid.width, cell, result)

  (row, column, height, width) = if transform.swaps_axes {
    (cell.column, cell.row, grid.width, grid.height)
  } else {
    (cell.row, cell.column, grid.height, grid.width)
  }

  Cell {
    row: flipped(transform.flips_top_bottom, row, height),
    column: flipped(transform.flips_left_right, column, width),
  }
}

// The `turn_value` for a set of cells, such as all the best moves. A set can have its board's
// symmetry where no single cell does.
pub fn turn_cells<Item: Copy + Owned>(
  transform: Transform,
  grid: Grid<Item>,
  cells: Set<Cell>,
) -> Set<Cell> {
  claim every from in cells {
    any to in result { moves(transform, grid.height, grid.width, from, to) }
  }

  claim every to in result {
    any from in cells { moves(transform, grid.height, grid.width, from, to) }
  }

  var turned = Set<Cell>()
  for cell in cells { turned.add(turn_cell(transform, grid, cell)) }
  turned
}

// The `turn_value` for a second grid that turns with the key, such as a score for each cell.
pub fn turn_overlay<Item: Copy + Owned, Mark: Copy + Owned>(
  transform: Transform,
  _grid: Grid<Item>,
  overlay: Grid<Mark>,
) -> Grid<Mark> {
  claim identical(result, turn(transform, overlay))

  turn(transform, overlay)
}

// Moves each item as `turn` does, and also changes it. For items that point, such as pipes, a map's
// `turn_key` is `turn_with(_, _, turn_pipe)`.
pub fn turn_with<Item: Copy + Owned>(
  transform: Transform,
  grid: Grid<Item>,
  turn_item: fn(Transform, Item) -> Item,
) -> Grid<Item> {
  claim is_turned_with(transform, grid, turn_item, result)

  var turned = turn(transform, grid)
  for edit item in turned.items { item = turn_item(transform, item) }
  turned
}

// The same for an overlay. A map's `turn_value` is `turn_overlay_with(_, _, _, turn_pipe)`.
pub fn turn_overlay_with<Item: Copy + Owned, Mark: Copy + Owned>(
  transform: Transform,
  _grid: Grid<Item>,
  overlay: Grid<Mark>,
  turn_mark: fn(Transform, Mark) -> Mark,
) -> Grid<Mark> {
  claim identical(result, turn_with(transform, overlay, turn_mark))

  turn_with(transform, overlay, turn_mark)
}

// Where a row or a column ends up among `size` of them, if they're flipped end for end.
fn flipped(is_flipped: Bool, at: Int, size: Int) -> Int {
  if is_flipped { size - 1 - at } else { at }
}

// Whether a transformation moves one cell to the other, in a grid of this size. It goes by the
// transformation's name, so that it doesn't share a mistake in the table of steps.
spec fn moves(transform: Transform, height: Int, width: Int, from: Cell, to: Cell) -> Bool {
  (from_bottom, from_right) = (height - 1 - from.row, width - 1 - from.column)
  match transform {
    :identity => to.row == from.row and to.column == from.column
    :rotate_90 => to.row == from.column and to.column == from_bottom
    :rotate_180 => to.row == from_bottom and to.column == from_right
    :rotate_270 => to.row == from_right and to.column == from.row
    :flip_left_right => to.row == from.row and to.column == from_right
    :flip_top_bottom => to.row == from_bottom and to.column == from.column
    :transpose => to.row == from.column and to.column == from.row
    :anti_transpose => to.row == from_right and to.column == from_bottom
  }
}

// Whether each item of a grid is in `turned`, where `turn` would put it, and changed by
// `turn_item`.
spec fn is_turned_with<Item: Copy + Owned>(
  transform: Transform,
  grid: Grid<Item>,
  turn_item: fn(Transform, Item) -> Item,
  turned: Grid<Item>,
) -> Bool {
  (turned.height, turned.width)
      == (if transform.swaps_axes { (grid.width, grid.height) } else { (grid.height, grid.width) })
    and every at, changed in turned.items {
      grid.items.get(source(transform, grid.height, grid.width, at)) is some(item)
        and identical(changed, turn_item(transform, item))
    }
}

// The index in a grid of this size of the item that's at this index once the grid is turned.
spec fn source(transform: Transform, height: Int, width: Int, at: Int) -> Int {
  (rows, columns) = if transform.swaps_axes { (width, height) } else { (height, width) }
  if columns <= 0 { return 0 }
  row = spec_flipped(transform.flips_top_bottom, at / columns, rows)
  column = spec_flipped(transform.flips_left_right, at % columns, columns)
  if transform.swaps_axes { column * width + row } else { row * width + column }
}

// The claims' own copy of `flipped`. If they called the code's, a mistake there would change both
// sides of a claim about `turn`, and the proof couldn't catch it.
spec fn spec_flipped(is_flipped: Bool, at: Int, size: Int) -> Int {
  if is_flipped { size - 1 - at } else { at }
}
