// Recoloring an item, a list, a grid or a grid of tiles obeys the laws that a map relies on.

part of recolor

// Two players never become one, and no player becomes an empty square.
pub proof fn different_items_stay_different(recoloring: Recoloring<Int>, one: Int, other: Int) {
  claim (turn_item(recoloring, one) == turn_item(recoloring, other)) == (one == other)
}

pub proof fn items_obey_laws(first: Recoloring<Int>, second: Recoloring<Int>) {
  require first.colors == second.colors
  claim every item: Int {
    if is_identity(first) { turn_item(first, item) == item }
  }

  claim every item: Int {
    turn_item(second, turn_item(first, item)) == turn_item(compose(first, second), item)
  }
}

pub proof fn lists_obey_laws(first: Recoloring<Int>, second: Recoloring<Int>, items: List<Int>) {
  require first.colors == second.colors
  claim if is_identity(first) { turn_list(first, items) == items }
  claim turn_list(second, turn_list(first, items)) == turn_list(compose(first, second), items)

  items_obey_laws(first, second)
}

pub proof fn grids_obey_laws(first: Recoloring<Int>, second: Recoloring<Int>, board: Grid<Int>) {
  require first.colors == second.colors
  claim if is_identity(first) { turn_grid(first, board) == board }
  claim turn_grid(second, turn_grid(first, board)) == turn_grid(compose(first, second), board)

  items_obey_laws(first, second)
}

pub proof fn tiles_obey_laws(
  first: Recoloring<Int>,
  second: Recoloring<Int>,
  tiles: Grid<Tile<Int>>,
) {
  require first.colors == second.colors
  claim if is_identity(first) { turn_tiles(first, tiles) == tiles }
  claim turn_tiles(second, turn_tiles(first, tiles)) == turn_tiles(compose(first, second), tiles)

  items_obey_laws(first, second)
}
