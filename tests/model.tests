// Compares the map with a model that stores every orientation of every entry.

import symmap { SymMap }
import symmap/grid { Cell, Grid }
import symmap/group { Group }
import symmap/pair
import symmap/recolor
import symmap/ring
import ./helpers { entries, numbered }

// A step names its key and its value by their bits. There are few, so that steps often meet.
type Bits = Int where 0 <= it < 64
type Step = put(Bits, Bits) | put_matching(Bits) | remove(Bits) | merge | swap_maps

fn compare<T: Key + Copy + Owned, K: Key + Ordered + Copy + Owned, V: Equal + Copy + Owned>(
  symmetries: Group<T>,
  take turn_key: fn(T, K) -> K,
  take turn_value: fn(T, K, V) -> V,
  keys: [K],
  values: [V],
  steps: [Step],
) {
  var map = SymMap.new(symmetries, turn_key, turn_value), model = Map<K, V>()
  var other = copy map, other_model = Map<K, V>()
  transforms = symmetries.transforms
  for step in steps {
    (key_bits, value_bits) = match step {
      :put(key_bits, value_bits) => (key_bits, value_bits)
      // This value has its key's pattern, so that symmetric keys get entries too.
      :put_matching(bits) => (bits, bits)
      :remove(bits) => {
        expect map.remove(keys[bits]) == model.get(keys[bits])
        for transform in transforms { model.swap_remove(turn_key(transform, keys[bits])) }
        continue
      }
      :merge => {
        before = entries(map).map(((key, _)) => key)
        added = entries(other).map(((key, _)) => key).filter(key => not model.has(key))
        expect map.merge(other) == added.size
        expect entries(map).map(((key, _)) => key) == before + added
        for key, value in other_model { model[key] = value }
        continue
      }
      :swap_maps => {
        swap(edit map, edit other)
        swap(edit model, edit other_model)
        continue
      }
    }

    (key, value) = (keys[key_bits], values[value_bits])
    lacks_symmetry = transforms.any(
      transform => turn_key(transform, key) == key and turn_value(transform, key, value) != value
    )
    map.put(key, value) catch :lacks_symmetry(transform) {
      expect turn_key(transform, key) == key and turn_value(transform, key, value) != value
      continue
    }

    expect not lacks_symmetry and map.get(key)?.value == value
    for transform in transforms {
      model[turn_key(transform, key)] = turn_value(transform, key, value)
    }
  }

  var filed = Map<K, V>()
  for key in keys {
    forms = transforms.map(transform => turn_key(transform, key))
    smallest = forms.min() else panic("a group isn't empty")
    ways = transforms.filter(transform => turn_key(transform, key) == smallest)
    expect map.canonical(key).key == smallest and map.canonical(key).reached_by == ways
    expect map.has(key) == model.has(key) and map.get(key)?.value == model.get(key)
    found = map.get(key) else continue
    expect found.form_count == Set.of(forms).size
    expect symmetries.compose(ways[0], found.transform) == symmetries.identity
    expect turn_key(found.transform, smallest) == key
    expect turn_value(found.transform, smallest, model[smallest]) == found.value
    filed[smallest] = model[smallest]
  }

  var visited = Map<K, V>()
  map.each((key, value) => { visited[key] = value })
  expect visited == filed and map.size() == filed.size
}

fn is_set(bits: Int, at: Int) -> Bool { ((bits >> at) & 1) == 1 }

test "a map of grids agrees with the model" (steps: List<Step>, is_square: Bool) {
  symmetries = each(grid.rotations_and_reflections(), grid.rotations(), grid.flips(), grid.mirror())
  blank = Grid.filled(2, if is_square { 2 } else { 3 }, false)
  marks = List.filled_by(
    64,
    bits => Set.of(blank.cells().filter(cell => is_set(bits, cell.column * 2 + cell.row))),
  )
  boards = marks.map(cells => {
    var board = copy blank
    for cell in cells { board.at(cell) = true }
    board
  })

  compare(symmetries, grid.turn, grid.turn_cells, boards, marks, steps)
}

type SmallSize = Int where 1 <= it <= 6

test "a map of rings agrees with the model" (steps: List<Step>, size: SmallSize) {
  symmetries = each(ring.rotations(size), ring.rotations_and_reflections(size))
  positions = numbered(size)
  necklaces = List.filled_by(64, bits => positions.map(at => is_set(bits, at)))
  marks = List.filled_by(64, bits => Set.of(positions.filter(at => is_set(bits, at))))
  compare(symmetries, ring.turn, ring.turn_positions, necklaces, marks, steps)
}

test "a map of rings with interchangeable colors agrees with the model" (steps: List<Step>) {
  turns = each(ring.rotations(3), ring.rotations_and_reflections(3))

  // Each bead has one of the three colors, or is 0, which never changes.
  necklaces = List.filled_by(64, bits => List.filled_by(3, at => (bits >> (2 * at)) & 3))
  compare(
    pair.of(turns, recolor.permutations([2, 3, 1])),
    pair.turn(_, _, ring.turn, recolor.turn_list),
    pair.turn_value(_, _, _, ring.turn, ring.turn_overlay, symmap.as_value(recolor.turn_list)),
    necklaces,
    necklaces,
    steps,
  )
}
