// The ways to exchange items that are interchangeable, such as two players or a necklace's colors.

pub module

part proofs/recolor

import ./grid { Grid, Tile }
import ./group { Group, SizeError }

// A permutation of a list of colors.
pub type Recoloring<Color: Key + Copy + Owned> {
  // A group's recolorings all share one list.
  colors: Frozen<List<Color>>,
  // For each color, the place in that list of the one that it becomes.
  places: List<Int>,
}
  claim @colors.all_distinct(color => color)
  claim is_start(@places, @colors.size, @colors.size)

Recoloring is Equal

Recoloring<Color: Key + Copy + Owned + Shown> is Shown {
  fn text(self) -> Text {
    changes = @colors.map(color => "{color} to {turn_item(self, color)}")
    "recolor({changes.join(", ")})"
  }
}

// Makes the group of all the ways to permute these colors. It's in dictionary order of what the
// list becomes, ranking each color by its first place in the list.
pub fn permutations<Color: Key + Copy + Owned>(
  listed: [Color],
  max_size: Size = group.default_max_size,
) -> Group<Recoloring<Color>> fails SizeError {
  claim if succeeds {
    every color: Color { result.identity.colors.has(color) == listed.has(color) }
  }

  claim if succeeds {
    lists_permutations(result.transforms, result.identity.colors) and is_identity(result.identity)
  }

  // The size is checked at each new color, so a long list is refused without being read to its end.
  var seen = Set<Color>(), size = 1
  for color in listed {
    if size > max_size { break }
    if seen.add(color) { size *= seen.size }
  }

  if size > max_size { fail :too_large(max_size) }

  colors = Frozen.of(seen.keys())
  recolorings = orders(colors.size).map(places => Recoloring { colors, places })
  identity = Recoloring { colors, places: List.filled_by(colors.size, at => at) }
  Group.with_inverses(recolorings, identity, compose, inverse)
}

// Lists every order of the numbers below `count`, in dictionary order.
fn orders(count: Size) -> List<List<Int>> {
  claim lists_starts(result, count, count)

  var starts: List<List<Int>> = [[]]
  for size in 0..count {
    invariant lists_starts(starts, size, count)

    starts = extended(starts, size, count)
  }

  starts
}

// Follows each start of this size with each number below `count` that it doesn't have yet.
fn extended(starts: [List<Int>], size: Size, count: Size) -> List<List<Int>> {
  proved require lists_starts(starts, size, count)
  claim lists_starts(result, size + 1, count)

  var longer = List<List<Int>>()
  for at, start in starts {
    invariant is_rising(longer)
    invariant every made in longer {
      is_start(made, size + 1, count) and starts[..at].has(made[..size])
    }

    invariant every wanted: List<Int> {
      if is_start(wanted, size + 1, count) and starts[..at].has(wanted[..size]) {
        longer.has(wanted)
      }
    }

    for next in 0..count {
      invariant is_rising(longer)
      invariant every made in longer {
        is_start(made, size + 1, count)
          and (starts[..at].has(made[..size]) or (made[..size] == start and made[size] < next))
      }

      invariant every wanted: List<Int> {
        if is_start(wanted, size + 1, count)
            and (starts[..at].has(wanted[..size])
              or (wanted[..size] == start and wanted[size] < next)) {
          longer.has(wanted)
        }
      }

      if not start.has(next) { longer.push(start + [next]) }
    }
  }

  longer
}

// Returns the recoloring that does what `first` and then `second` do.
pub fn compose<Color: Key + Copy + Owned>(
  first: Recoloring<Color>,
  second: Recoloring<Color>,
) -> Recoloring<Color> {
  require first.colors == second.colors

  Recoloring { colors: first.colors, places: first.places.map(place => second.places[place]) }
}

fn inverse<Color: Key + Copy + Owned>(recoloring: Recoloring<Color>) -> Recoloring<Color> {
  claim result.colors == recoloring.colors
  claim every at, place in recoloring.places { result.places[place] == at }
  claim every at, place in result.places { recoloring.places[place] == at }

  proof pigeonhole_in_range(recoloring.places, place => place, 0, recoloring.places.size)
  places = List.filled_by(
    recoloring.places.size,
    place => recoloring.places.find(place) else panic("a permutation has every place"),
  )
  Recoloring { colors: recoloring.colors, places }
}

// Says what an item becomes. One that isn't among the colors never changes.
//
// This and the functions below are each a map's `turn_key`. For a `turn_value`, pass one to
// `symmap.as_value`.
pub fn turn_item<Color: Key + Copy + Owned>(recoloring: Recoloring<Color>, item: Color) -> Color {
  claim if not recoloring.colors.has(item) { result == item }
  claim every place, color in recoloring.colors {
    if color == item { result == recoloring.colors[recoloring.places[place]] }
  }

  at = recoloring.colors.find(item) else return item
  recoloring.colors[recoloring.places[at]]
}

pub fn turn_list<Color: Key + Copy + Owned>(
  recoloring: Recoloring<Color>,
  items: List<Color>,
) -> List<Color> {
  items.map(item => turn_item(recoloring, item))
}

pub fn turn_grid<Color: Key + Copy + Owned>(
  recoloring: Recoloring<Color>,
  board: Grid<Color>,
) -> Grid<Color> {
  board.map(item => turn_item(recoloring, item))
}

// Recolors each label in a grid of tiles.
pub fn turn_tiles<Color: Key + Copy + Owned>(
  recoloring: Recoloring<Color>,
  tiles: Grid<Tile<Color>>,
) -> Grid<Tile<Color>> {
  tiles.map(tile => Tile {
    top: turn_item(recoloring, tile.top),
    right: turn_item(recoloring, tile.right),
    bottom: turn_item(recoloring, tile.bottom),
    left: turn_item(recoloring, tile.left),
  })
}

// These are the first `size` numbers in some order of the numbers below `count`.
spec fn is_start(places: [Int], size: Int, count: Int) -> Bool {
  places.size == size
    and places.all_distinct(place => place)
    and every place in places { 0 <= place < count }
}

// These are exactly the starts of this size, in dictionary order.
spec fn lists_starts(starts: [List<Int>], size: Int, count: Int) -> Bool {
  is_rising(starts)
    and every start in starts { is_start(start, size, count) }
    and every wanted: List<Int> {
      if is_start(wanted, size, count) { starts.has(wanted) }
    }
}

spec fn is_rising(lists: [List<Int>]) -> Bool {
  every later in 0..lists.size {
    every earlier in 0..later { lists[earlier] < lists[later] }
  }
}

// These are exactly the permutations of the colors, in dictionary order.
spec fn lists_permutations<Color: Key + Copy + Owned>(
  recolorings: [Recoloring<Color>],
  colors: [Color],
) -> Bool {
  lists_starts(recolorings.map(recoloring => recoloring.places), colors.size, colors.size)
    and every recoloring in recolorings { recoloring.colors.value == colors }
}

spec fn is_identity<Color: Key + Copy + Owned>(recoloring: Recoloring<Color>) -> Bool {
  every at, place in recoloring.places { place == at }
}
