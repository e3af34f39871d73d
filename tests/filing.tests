// Which form of a key is stored, in what order entries are visited, and which transformation a
// lookup reports. Users can see these, and may have saved them, so the answers are written out and
// not taken from `<` or a group's list.

import symmap { SymMap }
import symmap/grid { Cell, Grid }
import symmap/group { Group }
import symmap/ring
import ./helpers { expect_visits }

fn tiles(symmetries: Group<grid.Transform>) -> SymMap<grid.Transform, Grid<Char>, Int> {
  SymMap.new(symmetries, grid.turn, symmap.unchanged)
}

fn necklaces(symmetries: Group<ring.Transform>) -> SymMap<ring.Transform, List<Char>, Int> {
  SymMap.new(symmetries, ring.turn, symmap.unchanged)
}

test "grids are ordered by height, then width, and then items" {
  expect grid.from_lines(["zzz"]) < grid.from_lines(["a", "a"])
  expect grid.from_lines(["z"]) < grid.from_lines(["aa"])
  expect grid.from_lines(["aa", "zz"]) < grid.from_lines(["ab", "aa"])
}

test "cells are ordered by row, and then by column" {
  expect Cell { row: 0, column: 9 } < Cell { row: 1, column: 0 } < Cell { row: 1, column: 1 }
}

test "an oblong grid is filed lying flat, even if its items are smallest when it stands" {
  home = tiles(grid.rotations_and_reflections()).canonical(grid.from_lines(["ab", "cd", "ef"]))
  expect home.key == grid.from_lines(["ace", "bdf"]) and home.reached_by == [:transpose]
}

test "a ring is filed under its first form in dictionary order" {
  beads = "badc".char_list()
  expect necklaces(ring.rotations(4)).canonical(beads).key == "adcb".char_list()
  expect necklaces(ring.rotations_and_reflections(4)).canonical(beads).key == "abcd".char_list()
}

test "a symmetric grid's lookup undoes the first rotation that reaches its smallest form" {
  var map = tiles(grid.rotations())
  map.put(grid.from_lines(["ab", "ba"]), 1)
  asked = grid.from_lines(["ba", "ab"])
  expect map.canonical(asked).reached_by == [:rotate_90, :rotate_270]
  expect map.get(asked)?.transform == :rotate_270
  expect map.get(grid.from_lines(["ab", "ba"]))?.transform == :identity
}

test "a symmetric ring's lookup undoes the shortest rotation, though a reflection would do" {
  var map = necklaces(ring.rotations_and_reflections(6))
  map.put("aabaab".char_list(), 1)
  expect map.get("abaaba".char_list())?.transform == ring.Transform { size: 6, steps: 5 }
  expect map.get("aabaab".char_list())?.transform == ring.Transform { size: 6, steps: 0 }
}

test "a removal moves the last entry into the gap, and a write keeps its place or goes last" {
  var map = necklaces(ring.rotations(3))
  for at, beads in ["aab", "abb", "abc", "acb"] { map.put(beads.char_list(), at + 1) }
  expect map.remove("baa".char_list()) == 1
  expect_visits(map, [("acb", 4), ("abb", 2), ("abc", 3)])

  map.put("bab".char_list(), 5)
  map.put("aba".char_list(), 6)
  expect_visits(map, [("acb", 4), ("abb", 5), ("abc", 3), ("aab", 6)])
}
