// This isn't in proofs/grid.stet, since a `pub fn` there would be offered to the package's users.

part of proved

// Writing one cell of a grid changes no other, so no two cells ever share an item.
pub fn write_then_read(edit board: Grid<Int>, written: Cell, item: Int, asked: Cell) -> Int {
  claim result == if asked == written { item } else { (old board).at(asked) }

  board.at(written) = item
  board.at(asked)
}
