// What a map reads after a merge. The book is the map that's merged into, and the part is the one
// that's brought in.

part of proved

// However the other map turns, a key whose entry a merge doesn't replace reads as it did before.
pub fn merge_then_get_unrelated(edit map: FloatMap, other: FloatMap, key: Int) -> Found<Int, F64>? {
  proved require not map.is_incoming(other, map.canonical(key).key)
  claim if succeeds { identical(result, (old map).get(key)) }

  map.merge(other)
  map.get(key)
}

// The part turns just as the book does, which would file each of its entries alike. That's so while
// it's empty, and the next three rules show that it stays so.
pub spec fn fits(part: FloatMap, book: FloatMap) -> Bool {
  identical(part.group, book.group)
    and identical(part.turn_key, book.turn_key)
    and identical(part.turn_value, book.turn_value)
    and book.would_file_alike(part)
}

pub fn put_still_fits(edit part: FloatMap, book: FloatMap, key: Int, value: F64) {
  proved require fits(part, book) and part.key_obeys_laws(key)
  claim fits(part, book)

  part.put(key, value)
}

pub fn remove_still_fits(edit part: FloatMap, book: FloatMap, key: Int) {
  proved require fits(part, book)
  claim fits(part, book)

  part.remove(key)
}

pub fn merge_still_fits(edit part: FloatMap, book: FloatMap, other: FloatMap) {
  proved require fits(part, book) and fits(other, book)
  claim fits(part, book)

  part.merge(other)
}

// After a merge, a key reads exactly as it does in the part, or else as it did before.
pub fn merge_then_get(edit book: FloatMap, part: FloatMap, key: Int) -> Found<Int, F64>? {
  proved require fits(part, book)
  claim succeeds
  claim if succeeds {
    identical(result, if part.has(key) { part.get(key) } else { (old book).get(key) })
  }

  book.merge(part)
  book.get(key)
}

// Merging the same part a second time brings nothing new.
pub fn merge_twice(edit book: FloatMap, part: FloatMap) -> Size {
  proved require fits(part, book)
  claim succeeds and result == 0

  book.merge(part)
  book.merge(part)
}
