// Values whose turning rounds, so that turning one there and back doesn't restore it.

import symmap { Found, SymMap }
import symmap/grid { Grid }
import symmap/group { Group }
import ./helpers { entries }

type Players = keep | swap

fn combine(first: Players, second: Players) -> Players {
  if first == second { :keep } else { :swap }
}

fn turn_lead(players: Players, lead: Int) -> Int {
  if players is :swap { -lead } else { lead }
}

fn turn_share(players: Players, _lead: Int, share: F64, total: F64) -> F64 {
  if players is :swap { total - share } else { share }
}

// Maps one player's lead to their share of a total, such as their chance of winning.
fn shares_of(total: F64) -> SymMap<Players, Int, F64> {
  SymMap.new(Group<Players>.of([:keep, :swap], combine), turn_lead, turn_share(_, _, _, total))
}

test "a chance reads back exactly, and is turned once for the other player" {
  var chances = shares_of(1.0)
  expect chances.put(5, 0.1) succeeds
  expect chances.get(5) == Found { value: 0.1, transform: Players.swap, form_count: 2 }
  expect chances.get(-5) == Found { value: 0.9, transform: Players.keep, form_count: 2 }
  expect entries(chances) == [(-5, 0.9)]
}

test "every whole percentage is taken for both forms of a key" {
  var chances = shares_of(1.0)
  (lead, chance) = (each(5, -5), F64(each(0..=100)) / 100.0)
  expect chances.put(lead, chance) succeeds
  expect chances.get(lead)?.value == chance
}

test "the form that was written last is the one that reads back exactly" {
  var chances = shares_of(1.0)
  chances.put(5, 0.1)
  chances.put(-5, 0.9)
  expect chances.size() == 1
  expect chances.get(-5)?.value == 0.9 and chances.get(5)?.value == 0.09999999999999998
}

test "a merge keeps each chance as it was written, in either map" {
  var mine = shares_of(1.0), other = shares_of(1.0)
  mine.put(3, 0.2)
  mine.put(-5, 0.5)
  other.put(5, 0.1)
  expect mine.merge(other) == 0
  expect mine.get(5)?.value == 0.1 and mine.get(-5)?.value == 0.9
  expect mine.get(3)?.value == 0.2
}

test "a NaN is refused, and the chance that was there is removed as it was written" {
  var chances = shares_of(1.0)
  chances.put(5, 0.1)
  expect chances.put(-5, 0.0 / 0.0) fails :not_equal_to_itself
  expect chances.remove(5) == 0.1
  expect chances.size() == 0
}

test "a level game takes only an even chance" {
  var chances = shares_of(1.0)
  expect chances.put(0, 0.1) fails :lacks_symmetry(:swap)
  chances.put(0, 0.5)
  expect chances.get(0) == Found { value: 0.5, transform: Players.keep, form_count: 1 }
}

test "a negative zero keeps its sign" {
  var scores = shares_of(0.0)
  scores.put(5, -0.0)
  expect scores.get(5) is some(found) and found.value.bits() == (-0.0).bits()
}

test "a negative zero keeps its sign for a symmetric key, whatever the group's order" {
  order: List<Players> = each([:keep, :swap], [:swap, :keep])
  var scores = SymMap.new(Group<Players>.of(order, combine), turn_lead, turn_share(_, _, _, 0.0))
  scores.put(0, -0.0)
  expect entries(scores).map(((_, score)) => score.bits()) == [(-0.0).bits()]
  expect scores.get(0) is some(found) and found.value.bits() == (-0.0).bits()
  expect scores.remove(0) is some(removed) and removed.bits() == (-0.0).bits()
}

// x is measured from a tile's left, and y from its top.
data Point { x: F64, y: F64 }

fn turn_point(transform: grid.Transform, tile: Grid<Char>, point: Point) -> Point {
  (x, y, width, height) = if transform.swaps_axes {
    (point.y, point.x, tile.height, tile.width)
  } else {
    (point.x, point.y, tile.width, tile.height)
  }

  Point {
    x: if transform.flips_left_right { F64(width) - x } else { x },
    y: if transform.flips_top_bottom { F64(height) - y } else { y },
  }
}

fn points() -> SymMap<grid.Transform, Grid<Char>, Point> {
  SymMap.new(grid.rotations_and_reflections(), grid.turn, turn_point)
}

test "a point in a tile's mirror image keeps its exact height" {
  var map = points()
  tile = grid.from_lines([".#.", "##.", ".##"])
  expect map.put(tile, Point { x: 0.1, y: 0.2 }) succeeds
  expect map.get(tile) is some(Found { value, transform: :rotate_180, form_count: 8 })
    and value == Point { x: 0.1, y: 0.2 }

  mirrored = grid.from_lines([".#.", ".##", "##."])
  expect map.get(mirrored)
      is some(Found { value: turned, transform: :flip_top_bottom, form_count: 8 })
    and turned == Point { x: 2.9, y: 0.2 }
  expect entries(map) == [(grid.from_lines(["##.", ".##", ".#."]), Point { x: 2.9, y: 2.8 })]
}

test "a tile with no symmetry takes every point in tenths, in every orientation" {
  var map = points()
  tile = grid.turn(each(grid.Transform.all), grid.from_lines([".#.", "##.", ".##"]))
  for across in 0..=30 {
    for down in 0..=30 {
      point = Point { x: F64(across) / 10.0, y: F64(down) / 10.0 }
      expect map.put(tile, point) succeeds
      expect map.get(tile)?.value == point
    }
  }
}

test "rounding can make a point lack its tile's symmetry" {
  var map = points()
  tile = grid.from_lines(["..#", "...", "..."])
  (exact, rounded) = (Point { x: 2.75, y: 0.25 }, Point { x: 2.9, y: 0.1 })
  map.put(tile, exact)
  expect turn_point(:anti_transpose, tile, rounded) == Point { x: 2.9, y: 0.10000000000000009 }
  expect map.put(tile, rounded) fails :lacks_symmetry(:anti_transpose)
  expect map.get(tile)?.value == exact
}

fn to_binary_fraction(x: F64) -> F64 { (x * 1024.0).round() / 1024.0 }

test "a point that's rounded to binary fractions passes check_laws, and keeps its symmetry" {
  var map = points()
  tile = grid.from_lines(["..#", "...", "..."])
  expect map.check_laws(tile, Point { x: 2.9, y: 0.1 }) fails :value_composes_wrongly(_, _)

  point = Point { x: to_binary_fraction(2.9), y: to_binary_fraction(0.1) }
  expect map.check_laws(tile, point) succeeds
  expect map.put(tile, point) succeeds
}
