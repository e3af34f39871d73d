import sim
import tasks
import ./symmap { SymMap }
import ./tests/helpers { expect_passes_group_checks, numbered }

fn forms(colors: Str, word: Str) -> List<Text> {
  permutations(colors.char_list()).transforms.map(recoloring => {
    word.char_list().map(letter => "{turn_item(recoloring, letter)}").join("")
  })
}

test "recolorings are in dictionary order, by each color's first place in the list" {
  expect forms("cabc", "cab") == ["cab", "cba", "acb", "abc", "bca", "bac"]
}

test "an unlisted item never changes" { expect forms("XO", "X.O") == ["X.O", "O.X"] }

test "no colors, or one, give only the identity" {
  expect forms(each("", "a", "aaaaaaaaaaaaaaaaaaaaaaaaaaaaaa"), "ab") == ["ab"]
}

test "the recolorings pass the checks on a group of one's own" {
  made = permutations(numbered(each(0..=4)).reversed())
  expect_passes_group_checks(made)
  expect made.identity == made.transforms[0]
}

test "composing is doing one and then the other" {
  made = permutations([2, 0, 1])
  (first, second, item) = (each(made.transforms), each(made.transforms), each(0..=3))
  expect turn_item(made.compose(first, second), item) == turn_item(second, turn_item(first, item))
}

type Stone = empty | black | white

test "a recoloring is shown as which colors become which" {
  expect "{permutations([Stone.black, Stone.white]).transforms}"
    == "[recolor(black to black, white to white), recolor(black to white, white to black)]"
  expect "{permutations([1, 2, 3]).transforms[3]}" == "recolor(1 to 2, 2 to 3, 3 to 1)"
}

test "eight colors or more are too many, unless the limit is raised" {
  expect permutations(numbered(7)).transforms.size == 5040
  for count in [8, 30, 100_000] {
    expect permutations(numbered(count)) fails :too_large(10_000)
  }

  expect permutations(numbered(8), max_size: 40_320).transforms.size == 40_320
}

test "the limit is exact, and the largest one doesn't overflow" {
  (count, size) = each((0, 1), (1, 1), (2, 2), (4, 24))
  expect permutations(numbered(count), max_size: size).transforms.size == size
  expect permutations(numbered(count), max_size: size - 1) fails :too_large(_)
  expect permutations(numbered(30), max_size: 1 << 56) fails :too_large(_)
}

test "a recoloring belongs to its own list of colors" {
  (one, other) = (permutations([1, 2]), permutations([1, 3]))
  expect not one.has(other.transforms[1]) and one.has(permutations([1, 2, 1]).transforms[1])
  sim.allow_panics(1)
  expect tasks.isolated(() => compose(one.identity, other.identity)) fails tasks.StopReport(_)
}

test "the same colors in another order are another list" {
  (one, other) = (permutations(['X', 'O']), permutations(['O', 'X']))
  (one_swap, other_swap) = (one.transforms[1], other.transforms[1])
  expect "{one_swap}" == "recolor(X to O, O to X)" and "{other_swap}" == "recolor(O to X, X to O)"
  expect not one.has(other_swap)
  sim.allow_panics(1)
  expect tasks.isolated(() => compose(one_swap, other_swap)) fails tasks.StopReport(_)
}

test "a grid, and the labels in a grid of tiles, are recolored where they lie" {
  shift = permutations(['a', 'b', 'c']).transforms[3]
  expect turn_grid(shift, grid.from_lines(["ab.", "cca"])) == grid.from_lines(["bc.", "aab"])
  expect turn_grid(shift, grid.from_lines(["", ""])) == grid.from_lines(["", ""])
  expect turn_tiles(shift, Grid.filled(1, 2, Tile { top: 'a', right: 'b', bottom: '.', left: 'c' }))
    == Grid.filled(1, 2, Tile { top: 'b', right: 'c', bottom: '.', left: 'a' })
}

test "a map of lists up to recoloring refuses a color that its key can't tell from another" {
  var next = SymMap<Recoloring<Char>, List<Char>, Char>.new(
    permutations("cabc".char_list()),
    turn_list,
    symmap.as_value(turn_item),
  )
  var refusal = ""
  next.put("bb.".char_list(), 'c') catch :lacks_symmetry(recoloring) { refusal = "{recoloring}" }
  expect refusal == "recolor(c to a, a to c, b to b)"

  next.put("bc.".char_list(), 'a')
  found = next.get("ca.".char_list())
  expect found?.value == 'b' and found?.form_count == 6
  expect next.check_laws("bc.".char_list(), 'a') succeeds
}

test "a single item can be a key, and a grid its value" {
  var openings = SymMap<Recoloring<Char>, Char, Grid<Char>>.new(
    permutations(['X', 'O']),
    turn_item,
    symmap.as_value(turn_grid),
  )
  openings.put('X', grid.from_lines(["XO", "X."]))
  expect openings.get('O')?.value == grid.from_lines(["OX", "O."]) and not openings.has('.')
}
