// Tiles as a key's items, as an overlay's and as whole values.

import symmap { SymMap }
import symmap/grid { Direction, Grid, Tile, down, left, right, up }
import ./helpers { count_entries, entries, one_tile_grids, sequences, tile }

type Tilings<V: Equal + Copy + Owned> = SymMap<grid.Transform, Grid<Tile<Int>>, V>

fn tilings<V: Equal + Copy + Owned>(
  take turn_value: fn(grid.Transform, Grid<Tile<Int>>, V) -> V,
) -> Tilings<V> {
  SymMap.new(grid.rotations_and_reflections(), grid.turn_with(_, _, grid.turn_tile), turn_value)
}

fn alone(labels: [Int]) -> Grid<Tile<Int>> { Grid.filled(1, 1, tile(labels)) }

test "each transformation moves a tile's labels as its name says" {
  letters = tile("abcd".char_list())
  expect grid.Transform.all.map(transform => grid.turn_tile(transform, letters))
    == ["abcd", "dabc", "cdab", "bcda", "adcb", "cbad", "dcba", "badc"].map(
      labels => tile(labels.char_list())
    )
}

test "tiles are ordered by their top, right, bottom and left" {
  expect sequences([0, 1, 2], 4).map(labels => tile(labels)).is_sorted()
}

test "a corner tile refuses one direction, and takes the set of both" {
  var single = tilings<Direction>(symmap.as_value(grid.turn_direction))
  expect single.put(alone([1, 1, 0, 0]), up) fails :lacks_symmetry(:anti_transpose)

  var exits = tilings<Set<Direction>>(symmap.as_value(grid.turn_directions))
  exits.put(alone([1, 1, 0, 0]), Set.of([up, right]))
  found = exits.get(alone([0, 1, 1, 0]))
  expect found?.value == Set.of([right, down]) and found?.form_count == 4
  expect entries(exits) == [(alone([0, 0, 1, 1]), Set.of([down, left]))]
}

test "a tile turns as a whole value, and as an overlay's item" {
  key = Grid.from_rows([[tile([1, 2, 3, 4]), tile([5, 6, 7, 2])]])
  turned = Grid.from_rows([[tile([4, 1, 2, 3])], [tile([2, 5, 6, 7])]])

  var next = tilings<Tile<Text>>(symmap.as_value(grid.turn_tile))
  next.put(key, tile<Text>(["road", "city", "field", "river"]))
  expect next.get(turned)?.value == tile<Text>(["river", "road", "city", "field"])

  var overlays = tilings<Grid<Tile<Int>>>(grid.turn_overlay_with(_, _, _, grid.turn_tile))
  overlays.put(key, key)
  expect overlays.get(turned)?.value == turned
  expect overlays.check_laws(key, key) succeeds
}

test "the 81 tiles in three colors make 24 entries with rotations" {
  expect count_entries(
    grid.rotations(),
    grid.turn_with(_, _, grid.turn_tile),
    grid.turn_overlay_with(_, _, _, grid.turn_tile),
    one_tile_grids([0, 1, 2]),
  ) == 24
}
