#!/bin/sh
# Times merges in an optimized program, which a .tests file can't do, since its clock is simulated.
# This is in test/, and not in tests/, because `stet test --scripts` looks only here.
#
# The program is written to tmp/, and isn't a .stet file of its own, because `stet prove` proves the
# package again for each program in the project. For this one it gets stuck on five of Group's
# claims, asking for a proof that a recursion ends, though it proves them for the package itself.
set -e
mkdir -p tmp
cat > tmp/merge_speed.stet <<'STET'
// Times many small merges of maps whose turning holds a table of 32 MB, against the loop that a
// merge replaces. It fails if they're too slow or make the wrong book.

import symmap { SymMap }
import symmap/grid { Grid }

// A key is a board of 4 rows and 5 columns, where bit `5 * row + column` is a cell.
type Book = SymMap<grid.Transform, Int, Int>

type Miss = wrong_answer | too_slow

const part_count = 100_000

// Other work on the machine can slow any one run, so a time gets this many tries to meet its limit.
const try_count = 5

// Lists every board under each flip, by the flip's number.
fn flip_table() -> List<List<Int>> {
  blank = Grid.filled(4, 5, false)
  var table = List.filled(grid.Transform.all.size, List<Int>())
  for flip in grid.flips().transforms {
    edit boards = table[Int(flip)]
    boards.push(0)
    for cell in blank.cells() {
      to = grid.turn_cell(flip, blank, cell)
      boards.append(boards.map(board => board | (1 << (5 * to.row + to.column))))
    }
  }

  table
}

fn by_table(flip: grid.Transform, board: Int, table: List<List<Int>>) -> Int {
  table[Int(flip)][board]
}

// Copies of a Frozen share their table, so this isn't slow even where it's copied.
fn by_frozen_table(flip: grid.Transform, board: Int, table: Frozen<List<List<Int>>>) -> Int {
  table[Int(flip)][board]
}

// A flip leaves the empty board as 0, so this reads the table without changing the number.
fn keep_number(flip: grid.Transform, _board: Int, number: Int, table: List<List<Int>>) -> Int {
  number + by_table(flip, 0, table)
}

// Makes the book from parts of ten keys. Returns the time that it took, or none beyond the limit.
fn time_parts(empty: Book, limit: Duration, bring_in: fn(edit Book, Book)) -> Duration? {
  var book = copy empty, part = copy empty
  start = Clock.monotonic()
  for n in 0..part_count {
    for key in 10 * n..10 * n + 10 { part.put(key, n) }
    bring_in(edit book, part)
    for key in 10 * n..10 * n + 10 { part.remove(key) }
    if n == 999 and book.size() != 7_960 { fail Miss.wrong_answer }
    if n % 100 == 99 and Clock.monotonic() - start > limit { return none }
  }

  if book.size() != 263_392 or book.get(1)?.value != 52_428 { fail Miss.wrong_answer }
  Clock.monotonic() - start
}

fn merge(edit book: Book, part: Book) {
  _ = book.merge(part) catch _ { panic("a number has every symmetry") }
}

fn put_each(edit book: Book, part: Book) {
  part.each((key, value) => book.put(key, value)) catch _ { panic("a number has every symmetry") }
}

fn check_small_parts(empty: Book) {
  for _ in 0..try_count {
    by_loop = time_parts(empty, forever, put_each) else panic("there's no limit")
    by_merge = time_parts(empty, by_loop * 3, merge) else continue
    Console.print("  parts of ten keys: {by_merge.ms()} ms, and {by_loop.ms()} ms by a loop")
    return
  }

  fail Miss.too_slow
}

fn time_empty_parts(empty: Book, limit: Duration) -> Duration? {
  var book = copy empty
  start = Clock.monotonic()
  for _ in 0..part_count {
    if book.merge(empty) != 0 { fail Miss.wrong_answer }
    if Clock.monotonic() - start >= limit { return none }
  }

  Clock.monotonic() - start
}

fn check_empty_parts(empty: Book) {
  for _ in 0..try_count {
    time = time_empty_parts(empty, 1s) else continue
    Console.print("  empty parts: {time.ms()} ms")
    return
  }

  fail Miss.too_slow
}

fn check(title: Str, empty: Book) {
  Console.print(title)
  check_small_parts(empty)
  check_empty_parts(empty)
}

fn main() {
  table = flip_table()
  check("turn_key holds the table", Book.new(grid.flips(), by_table(_, _, table), symmap.unchanged))
  check(
    "turn_value holds the table",
    Book.new(grid.flips(), by_frozen_table(_, _, Frozen.of(table)), keep_number(_, _, _, table)),
  )
}
STET
stet build tmp/merge_speed.stet -o tmp/merge_speed
tmp/merge_speed
