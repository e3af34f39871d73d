import system { FakeLog, FakeStdout }

test "the demo prints advice that turns with the board" {
  var stdout = FakeStdout.new()
  code = with Console = edit stdout, Log = FakeLog.new() { main() }
  expect code == 0
  expect stdout.out.utf8_lossy() == """
    Tic-tac-toe has 765 positions, up to symmetry.

    The best moves (*) in one of 8 forms, by rotate_180:
      X O .
      * * .
      * . .

    The best moves (*) in one of 8 forms, by rotate_270:
      * * X
      . * O
      . . .

    x.xxx.xx has no single downbeat: rotate(4) leaves the key as it is, but changes the value.
    x.x..x.. has its downbeat at position 2.

    The chord [2, 7, 11] has its root at 7.

    """
}

test "tic-tac-toe is a draw, and the book's forms add up to its 5,478 known positions" {
  var book = Book.new(grid.rotations_and_reflections(), grid.turn, turn_advice), forms = 0
  expect solve(edit book, Grid.filled(3, 3, '.'), 'X', 'O') == 0
  book.each((board, _) => forms += book.get(board)?.form_count else panic("it was just visited"))
  expect forms == 5478
}
