// Ready-made items that change when their grid is turned. Pass an item's turning to `turn_with` for
// a key, to `turn_overlay_with` for an overlay, or to `symmap.as_value` for a whole value.

part of grid

// One of the four constants below. It isn't a variant, since a key's items have to be Ordered.
pub type Direction { quarter_turns: u8 } where quarter_turns < 4
Direction is Ordered

pub const up: Direction = Direction { quarter_turns: 0 }
pub const right: Direction = Direction { quarter_turns: 1 }
pub const down: Direction = Direction { quarter_turns: 2 }
pub const left: Direction = Direction { quarter_turns: 3 }

Direction is Shown {
  fn text(self) -> Text { ["up", "right", "down", "left"][@quarter_turns] }
}

// Turns a direction as the step from a cell to its neighbor turns.
pub fn turn_direction(transform: Transform, direction: Direction) -> Direction {
  var turned = direction
  if transform.swaps_axes { turned = turned.exchanged(up, left).exchanged(down, right) }
  if transform.flips_top_bottom { turned = turned.exchanged(up, down) }
  if transform.flips_left_right { turned = turned.exchanged(left, right) }
  turned
}

// Turns a set of directions, such as a room's exits. A set can have its key's symmetry where no
// single direction does.
pub fn turn_directions(transform: Transform, directions: Set<Direction>) -> Set<Direction> {
  claim every direction: Direction {
    result.has(turn_direction(transform, direction)) == directions.has(direction)
  }

  var turned = Set<Direction>()
  for direction in directions { turned.add(turn_direction(transform, direction)) }
  turned
}

fn Direction.exchanged(self, one: Direction, other: Direction) -> Direction {
  if self == one { other } else if self == other { one } else { self }
}

// A square with a label on each side. Tiles are ordered by their labels, in this order.
pub data Tile<Label> { top: Label, right: Label, bottom: Label, left: Label }
Tile is Ordered

// Returns the label on the side that faces this way. Assigning to it changes the tile.
pub fn Tile.side(self, direction: Direction) -> edit Label {
  if direction == up { return @top }
  if direction == right { return @right }
  if direction == down { return @bottom }
  @left
}

// Moves each label to where its side's direction goes.
pub fn turn_tile<Label: Copy + Owned>(transform: Transform, tile: Tile<Label>) -> Tile<Label> {
  claim identical(result.side(turn_direction(transform, up)), tile.top)
  claim identical(result.side(turn_direction(transform, right)), tile.right)
  claim identical(result.side(turn_direction(transform, down)), tile.bottom)
  claim identical(result.side(turn_direction(transform, left)), tile.left)

  var turned = copy tile
  for direction in [up, right, down, left] {
    turned.side(turn_direction(transform, direction)) = tile.side(direction)
  }

  turned
}
