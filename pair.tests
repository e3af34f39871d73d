// The groups that `pair.of` makes. Stet joins this file to pair.stet by its name and place. Maps
// that use these groups are tested in tests/paired_maps.tests.

import ./grid
import ./recolor
import ./ring
import ./tests/helpers { expect_passes_group_checks, thirds }

test "pairs are in the first group's order, and within that the second's" {
  paired = of(grid.mirror(), thirds())
  expect paired.transforms.map(both => "{both}") == [
    "(identity, 1)",
    "(identity, 2)",
    "(identity, 0)",
    "(flip_left_right, 1)",
    "(flip_left_right, 2)",
    "(flip_left_right, 0)",
  ]
  expect paired.identity.first == :identity and paired.identity.second == 0
}

test "a paired group passes the checks on a group of one's own" {
  expect_passes_group_checks(of(grid.rotations_and_reflections(), recolor.permutations([1, 2, 3])))
}

test "a paired group can be paired again, as either half" {
  inner = of(grid.mirror(), ring.rotations(2))
  expect "{of(inner, thirds()).transforms[4]}" == "((identity, rotate(1)), 2)"
  expect "{of(thirds(), inner).transforms[6]}" == "(2, (flip_left_right, rotate(0)))"
}

test "the grid's turns with seven colors are too many, unless the limit is raised" {
  (turns, colors) = (grid.rotations_and_reflections(), recolor.permutations("abcdefg".char_list()))
  expect of(turns, colors) fails :too_large(10_000)
  expect of(turns, colors, max_size: 40_319) fails :too_large(40_319)
  expect of(turns, colors, max_size: 40_320).transforms.size == 40_320
}

test "10,000 pairs are made, and ten billion are refused without being listed" {
  expect of(ring.rotations(100), ring.rotations(100)).transforms.size == 10_000
  expect of(ring.rotations(73), ring.rotations(137)) fails :too_large(10_000)
  expect of(ring.rotations(1), ring.rotations(1), max_size: 0) fails :too_large(0)
  large = ring.rotations(100_000)
  expect of(large, large) fails :too_large(10_000)
}

fn size_with_colors(colors: Str) -> Int {
  of(thirds(), recolor.permutations(colors.char_list())).transforms.size
}

test "one function can make a group of its own, recolorings and their pairs" {
  expect size_with_colors("abc") == 18
  var refusal = ""
  _ = size_with_colors(each("abcdefg", "abcdefgh")) catch SizeError(error) { refusal = "{error}" }
  expect refusal == "there are more transformations than max_size, which is 10000"
}
