// The map's basic calls. Merging is in tests/merge.tests, and `check_laws` in tests/laws.tests.

import ./tests/helpers { entries }
import ./tests/word_helpers { directions, forget, halve, positions, turn_word }

test "a value is turned to match the key that asks for it" {
  var map = positions()
  map.put("stop", 0)
  expect map.get("stop") == Found { value: 0, transform: true, form_count: 2 }
  expect map.get("pots") == Found { value: 3, transform: false, form_count: 2 }
  expect map.get("spot") is none and not map.has("spot") and map.has("pots")
}

test "related keys share one entry, under the smaller key" {
  var map = positions()
  map.put("pots", 0)
  map.put("stop", 1)
  expect map.size() == 1 and entries(map) == [("pots", 2)]
}

test "a value that lacks its key's symmetry is refused, and the old one stays" {
  var map = positions()
  map.put("level", 2)
  expect map.put("level", 0) fails :lacks_symmetry(true)
  expect map.get("level") == Found { value: 2, transform: false, form_count: 1 }
  expect map.canonical("level").reached_by == [false, true]
}

test "removing one form removes them all" {
  var map = positions()
  map.put("pots", 0)
  map.put("pans", 1)
  expect map.remove("stop") == 3
  expect map.remove("pots") is none and entries(map) == [("pans", 1)]
}

test "a value with no orientation suits any key" {
  var scores = SymMap<Bool, Text, Int>.new(directions(), turn_word, unchanged)
  scores.put("noon", 7)
  scores.put("stop", 9)
  expect scores.get("noon")?.value == 7 and scores.get("pots")?.value == 9
}

test "a stored none isn't mistaken for a missing entry" {
  var scores = SymMap<Bool, Text, Int?>.new(directions(), turn_word, unchanged)
  scores.put("stop", none)
  expect scores.get("pots") is some(Found { value: none, .. })
  expect scores.remove("pots") is some(none)
}

test "a value reads back even if its turning can't be undone" {
  var halves = SymMap.new(directions(), turn_word, halve)
  halves.put("stop", 5)
  expect halves.get("stop")?.value == 5 and halves.get("pots")?.value == 2
}

test "a value that holds a NaN is refused with any key" {
  word = each("pots", "stop", "noon")
  var scores = SymMap<Bool, Text, F64>.new(directions(), turn_word, unchanged)
  expect scores.put(word, 0.0 / 0.0) fails :not_equal_to_itself

  var lists = SymMap<Bool, Text, List<F64>>.new(directions(), turn_word, unchanged)
  expect lists.put(word, [1.0, 0.0 / 0.0]) fails :not_equal_to_itself
  expect scores.size() == 0 and lists.size() == 0
}

data Stopped { word: Text }

test "each stops at its closure's first failure" {
  var map = positions()
  for word in ["ab", "cd"] { map.put(word, 0) }
  expect map.each((word, _) => fail Stopped { word }) fails Stopped { word: "ab" }
}

test "the identity is a symmetry of every key" {
  var map = SymMap.new(directions(), turn_word, forget)
  expect map.put(each("pots", "stop"), 1) fails :lacks_symmetry(false)
}

test "a refusal says what's wrong" {
  expect "{PutError<Int>.lacks_symmetry(3)}" == "3 leaves the key as it is, but changes the value"
  expect "{PutError<Int>.not_equal_to_itself}"
    == "the value isn't equal to itself, so its symmetry can't be judged"
}
