// These tests use words that may be read backward, and values that point at one of their letters.

import ./tests/helpers { add_thirds, entries, thirds }

fn combine(first: Bool, second: Bool) -> Bool { first != second }

fn turn_word(is_backward: Bool, word: Text) -> Text {
  if is_backward { word.bytes.reversed().utf8_lossy() } else { word }
}

fn turn_position(is_backward: Bool, word: Text, at: Int) -> Int {
  if is_backward { word.size - 1 - at } else { at }
}

fn directions() -> Group<Bool> { Group<Bool>.of([false, true], combine) }
fn positions() -> SymMap<Bool, Text, Int> { SymMap.new(directions(), turn_word, turn_position) }

test "a value is turned to match the key that asks for it" {
  var map = positions()
  map.put("stop", 0)
  expect map.get("stop") == Found { value: 0, transform: true, form_count: 2 }
  expect map.get("pots") == Found { value: 3, transform: false, form_count: 2 }
  expect map.get("spot") is none and not map.has("spot") and map.has("pots")
}

test "related keys share one entry, under the smaller key" {
  var map = positions()
  map.put("pots", 0)
  map.put("stop", 1)
  expect map.size() == 1 and entries(map) == [("pots", 2)]
}

test "a value that lacks its key's symmetry is refused, and the old one stays" {
  var map = positions()
  map.put("level", 2)
  expect map.put("level", 0) fails :lacks_symmetry(true)
  expect map.get("level") == Found { value: 2, transform: false, form_count: 1 }
  expect map.canonical("level").reached_by == [false, true]
}

test "removing one form removes them all" {
  var map = positions()
  map.put("pots", 0)
  map.put("pans", 1)
  expect map.remove("stop") == 3
  expect map.remove("pots") is none and entries(map) == [("pans", 1)]
}

test "a value with no orientation suits any key" {
  var scores = SymMap<Bool, Text, Int>.new(directions(), turn_word, unchanged)
  scores.put("noon", 7)
  scores.put("stop", 9)
  expect scores.get("noon")?.value == 7 and scores.get("pots")?.value == 9
}

test "a stored none isn't mistaken for a missing entry" {
  var scores = SymMap<Bool, Text, Int?>.new(directions(), turn_word, unchanged)
  scores.put("stop", none)
  expect scores.get("pots") is some(Found { value: none, .. })
  expect scores.remove("pots") is some(none)
}

fn halve(is_backward: Bool, _word: Text, n: Int) -> Int {
  if is_backward { n / 2 } else { n }
}

test "a value reads back even if its turning can't be undone" {
  var halves = SymMap.new(directions(), turn_word, halve)
  halves.put("stop", 5)
  expect halves.get("stop")?.value == 5 and halves.get("pots")?.value == 2
}

test "a value that holds a NaN is refused with any key" {
  word = each("pots", "stop", "noon")
  var scores = SymMap<Bool, Text, F64>.new(directions(), turn_word, unchanged)
  expect scores.put(word, 0.0 / 0.0) fails :not_equal_to_itself

  var lists = SymMap<Bool, Text, List<F64>>.new(directions(), turn_word, unchanged)
  expect lists.put(word, [1.0, 0.0 / 0.0]) fails :not_equal_to_itself
  expect scores.size() == 0 and lists.size() == 0
}

data Stopped { word: Text }

test "each stops at its closure's first failure" {
  var map = positions()
  for word in ["ab", "cd"] { map.put(word, 0) }
  expect map.each((word, _) => fail Stopped { word }) fails Stopped { word: "ab" }
}

fn turn_and_lower(is_backward: Bool, word: Text) -> Text {
  turn_word(is_backward, word).lower_ascii()
}

fn add_letter(is_backward: Bool, word: Text) -> Text {
  if is_backward { word + "s" } else { word }
}

fn forget(_is_backward: Bool, _word: Text, _at: Int) -> Int { 0 }

test "check_laws finds each way to disagree with the group" {
  positions().check_laws("stop", 1)
  expect SymMap.new(directions(), turn_and_lower, turn_position)
    .check_laws("Stop", 1) fails :identity_changes_key
  expect SymMap.new(directions(), turn_word, forget)
    .check_laws("stop", 1) fails :identity_changes_value
  expect SymMap.new(directions(), add_letter, turn_position)
    .check_laws("stop", 1) fails :key_composes_wrongly(true, true)
  expect SymMap.new(directions(), turn_word, halve)
    .check_laws("stop", 1) fails :value_composes_wrongly(true, true)
}

test "the identity is a symmetry of every key" {
  var map = SymMap.new(directions(), turn_word, forget)
  expect map.put(each("pots", "stop"), 1) fails :lacks_symmetry(false)
}

test "a refusal and a broken law say what's wrong" {
  expect "{PutError<Int>.lacks_symmetry(3)}" == "3 leaves the key as it is, but changes the value"
  expect "{PutError<Int>.not_equal_to_itself}"
    == "the value isn't equal to itself, so its symmetry can't be judged"
  expect "{BrokenLaw<Int>.identity_changes_key}" == "the identity changes the key"
  expect "{BrokenLaw<Int>.identity_changes_value}" == "the identity changes the value"
  expect "{BrokenLaw<Int>.key_composes_wrongly(1, 2)}" == "turn_key disagrees with compose(1, 2)"
  expect "{BrokenLaw<Int>.value_composes_wrongly(1, 2)}"
    == "turn_value disagrees with compose(1, 2)"
}

// This wrongly stays put for two thirds of a turn from 1.
fn stick(turn: Int, at: Int) -> Int {
  if (turn, at) == (2, 1) { at } else { add_thirds(turn, at) }
}

fn stick_value(turn: Int, _key: Int, at: Int) -> Int { stick(turn, at) }

// Reading backward is its own inverse, so this uses thirds of a turn to tell the two apart.
test "a failure names its transformations in the order that they were done" {
  expect SymMap<Int, Int, Int>.new(thirds(), stick, unchanged)
    .check_laws(0, 0) fails :key_composes_wrongly(1, 2)

  map = SymMap.new(thirds(), add_thirds, stick_value)
  expect map.check_laws(0, 0) fails :value_composes_wrongly(1, 2)
}
