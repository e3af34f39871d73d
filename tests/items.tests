// Maps whose items change as they move.

import sim
import symmap { SymMap }
import tasks
import symmap/grid { Grid }
import symmap/ring

type Strands<V: Equal + Copy + Owned> = SymMap<ring.Transform, List<Char>, V>

table complement(base: Char) -> Char {
  'A'  => 'T'
  'T'  => 'A'
  'C'  => 'G'
  'G'  => 'C'
  else => '.'
}

fn turn_base(transform: ring.Transform, base: Char) -> Char {
  if transform.is_reflected { complement(base) } else { base }
}

test "a ring of DNA is found by its other strand" {
  var sites = Strands<Int>.new(
    ring.rotations_and_reflections(6),
    ring.turn_with(_, _, turn_base),
    ring.turn_position,
  )
  reversal = ring.Transform { size: 6, steps: 0, is_reflected: true }
  sites.put("AACAGC".char_list(), 2)
  expect sites.get("GCTGTT".char_list())
    == symmap.Found { value: 3, transform: reversal, form_count: 12 }
  expect not sites.has("CGACAA".char_list())
  expect sites.put("GAATTC".char_list(), 0) fails :lacks_symmetry(ring.Transform {
    size: 6,
    steps: 0,
    is_reflected: true,
  })

  expect sites.check_laws("AACAGC".char_list(), 2) succeeds
}

test "a reflection changes the item of a ring of one, though it can't move" {
  var names = Strands<Int>.new(
    ring.rotations_and_reflections(1),
    ring.turn_with(_, _, turn_base),
    symmap.unchanged,
  )
  names.put(['A'], 1)
  expect names.get(['T'])?.form_count == 2 and not names.has(['C'])
}

test "the items of a ring's overlay change, whether or not its key's do" {
  var primers = Strands<List<Char>>.new(
    ring.rotations_and_reflections(4),
    ring.turn,
    ring.turn_overlay_with(_, _, _, turn_base),
  )
  primers.put("abcd".char_list(), "AC..".char_list())
  expect primers.get("dabc".char_list())?.value == ".AC.".char_list()
  expect primers.get("adcb".char_list())?.value == "T..G".char_list()
}

test "a key or an overlay of another size than its ring panics" {
  step = ring.Transform { size: 3, steps: 1 }
  (key, overlay) = each(("AC", "ACG"), ("ACG", "AC"))
  sim.allow_panics(1)
  expect tasks.isolated(
    () => ring.turn_overlay_with(step, key.char_list(), overlay.char_list(), turn_base)
  ) fails tasks.StopReport(_)
}

fn turn_pipe(transform: grid.Transform, pipe: Char) -> Char {
  match pipe {
    '-' if transform.swaps_axes => '|'
    '|' if transform.swaps_axes => '-'
    else => pipe
  }
}

test "pipes turn with their grid, in a key and in an overlay" {
  var plans = SymMap<grid.Transform, Grid<Char>, Grid<Char>>.new(
    grid.rotations_and_reflections(),
    grid.turn_with(_, _, turn_pipe),
    grid.turn_overlay_with(_, _, _, turn_pipe),
  )
  (laid, planned) = (grid.from_lines(["--.", "|.."]), grid.from_lines(["..|", ".-."]))
  plans.put(laid, planned)
  expect plans.get(grid.from_lines(["-|", ".|", ".."]))?.value
    == grid.from_lines(["..", "|.", ".-"])
  expect not plans.has(grid.turn(:rotate_90, laid))
  expect plans.check_laws(laid, planned) succeeds
}
