// A small symmetry for other tests to use: words that may be read backward, with values that point
// at one of their letters.

import symmap { SymMap }
import symmap/group { Group }

fn combine(first: Bool, second: Bool) -> Bool { first != second }

pub fn turn_word(is_backward: Bool, word: Text) -> Text {
  if is_backward { word.bytes.reversed().utf8_lossy() } else { word }
}

pub fn turn_position(is_backward: Bool, word: Text, at: Int) -> Int {
  if is_backward { word.size - 1 - at } else { at }
}

pub fn directions() -> Group<Bool> { Group<Bool>.of([false, true], combine) }
pub fn positions() -> SymMap<Bool, Text, Int> { SymMap.new(directions(), turn_word, turn_position) }

// These two are each a `turn_value` that breaks a law.
pub fn halve(is_backward: Bool, _word: Text, n: Int) -> Int {
  if is_backward { n / 2 } else { n }
}

pub fn forget(_is_backward: Bool, _word: Text, _at: Int) -> Int { 0 }
