// A call's cost mustn't grow with data that it has no need to read. Stet copies a value wherever
// it's stored, with no mark in the code, so these count the bytes that each call allocates.

import sim
import symmap { SymMap }
import symmap/group { Group }
import symmap/pair { Pair }

type Call = put | get | has | remove | merge | each | canonical | check_laws
type Word = List<Int> where it.size <= 4
type Words = List<Word> where it.size <= 8

// These hold a table, as a user's functions may.
fn combine(first: Bool, second: Bool, _table: List<Int>) -> Bool { first != second }

fn turn_word(is_backward: Bool, word: List<Int>, _table: List<Int>) -> List<Int> {
  if is_backward { word.reversed() } else { word }
}

fn invert_word(is_inverted: Bool, word: List<Int>, _table: List<Int>) -> List<Int> {
  word.map(letter => if is_inverted { ~letter } else { letter })
}

fn two_ways(table: List<Int>) -> Group<Bool> { Group<Bool>.of([false, true], combine(_, _, table)) }

fn plain_map(table: List<Int>) -> SymMap<Bool, List<Int>, List<Int>> {
  turn = turn_word(_, _, table)
  SymMap.new(two_ways(table), turn, symmap.as_value(turn))
}

fn paired_map(table: List<Int>) -> SymMap<Pair<Bool, Bool>, List<Int>, List<Int>> {
  (turn, invert) = (turn_word(_, _, table), invert_word(_, _, table))
  SymMap.new(
    pair.of(two_ways(table), two_ways(table)),
    pair.turn(_, _, turn, invert),
    pair.turn_value(_, _, _, turn, symmap.as_value(turn), symmap.as_value(invert)),
  )
}

// The book has the word, and the part has the incoming ones. Each is its own value.
fn bytes_for<T: Key + Copy + Owned>(
  empty: SymMap<T, List<Int>, List<Int>>,
  call: Call,
  word: List<Int>,
  incoming: Words,
) -> Int {
  var book = copy empty, part = copy empty
  book.put(word, word)
  for key in incoming { part.put(key, key) }

  // An `expect` allocates when it's first reached, so none is inside the count.
  form = word.reversed()
  var is_right = true
  bytes = sim.bytes_allocated(() => match call {
    :put => book.put(form, form)
    :get => is_right = book.get(form)?.value == form
    :has => is_right = book.has(form)
    :remove => is_right = book.remove(form) == form
    :merge => is_right = book.merge(part) == book.size() - 1
    :each => book.each((key, value) => { is_right = key == value })
    :canonical => is_right = book.canonical(form).key <= form
    :check_laws => book.check_laws(form, form)
  })

  expect is_right
  bytes
}

test "no call allocates more when the map's functions hold a table" (word: Word, incoming: Words) {
  call = each(Call.all)
  table = List.filled(1_000, 0)
  expect bytes_for(plain_map(table), call, word, incoming)
    == bytes_for(plain_map([]), call, word, incoming)
  expect bytes_for(paired_map(table), call, word, incoming)
    == bytes_for(paired_map([]), call, word, incoming)
}

fn bytes_to_merge(book_size: Size, incoming: Words) -> Int {
  var book = plain_map([]), part = plain_map([])
  for letter in 0..book_size { book.put([letter], [letter]) }
  for key in incoming { part.put(key, key) }

  // A book has to grow now and then, as it does for a write, so this makes the room beforehand.
  book.merge(part)
  for key in incoming { book.remove(key) }
  sim.bytes_allocated(() => { book.merge(part) })
}

test "a merge allocates no more for a larger book" (incoming: Words) {
  expect bytes_to_merge(200, incoming) == bytes_to_merge(0, incoming)
}

fn bytes_to_make_group(table: List<Int>) -> Int {
  sim.bytes_allocated(() => { _ = two_ways(table) })
}

test "making a group copies a table in its compose once, for the group to keep" {
  table = List.filled(1_000, 0)
  expect bytes_to_make_group(table) - bytes_to_make_group([]) == 8 * table.size
}
