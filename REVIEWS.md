# Reviews

## 2027-01-07, at 2266a31

**No bug was found.** The gaps below are for the owner to decide.

### What I tried
I added the package to a separate program, and built that.

- 230,000 random writes, removals and merges among three maps agreed with a brute-force model, in
  values, refusals, counts, transformations and order of visiting. They covered empty and oblong
  grids, arrows, tiles with recolored labels, rings of 1 to 8 and shuffles, with signed bytes,
  non-ASCII text, NaN, -0.0 and values that round. Of those, 46,000 were merges, including a map
  into itself and maps whose groups differ in size or order.
- A part of ten grids merged in 8 to 14 µs, with a book of a thousand entries or nearly two million,
  even when both maps were in one record or list.
- Many ties: a blank board with 40,320 transformations took 12 ms to write, and a ring of 100,000
  equal items took 2 s as bytes and 12 s as Chars.
- Both of README.md's examples print what it says, and the demo finds its 765 positions.

If a group doesn't list its identity first, `each` and `get` can give zeros of opposite sign for a
symmetric key's smallest form. Both are the value turned once, so the rules allow it.

### Gaps for the owner to decide
README.md or NOTES.md names each of these. They're listed by how much they could hurt.

1. **A merge of maps with different groups can lose answers without warning.** This is the open
   question in NOTES.md. Should such a merge be refused?
   - A part with rotations has 1 for the ring `abc` and 2 for `acb`. Merging it into an empty book
     with reflections too returns 1, and `abc` reads 2 there.
   - A part with all eight turns is given a move for `XX.` / `O..` / `O..`, and then the same move
     for its quarter turn `OOX` / `..X` / `...`. Merging it into an empty book with `mirror()`
     returns 1. The part has both boards, but the book has only the second.
2. **`check_laws` can miss a pair whose halves' order matters,** if the key that it's given is
   symmetric. With `mirror()` paired with `rotations()`, it passes for `XO.` / `...` / `.OX` and the
   center cell. After writing row 0, column 0 for `ab` / `cd`, that map reads row 1, column 1 for
   `ac` / `bd`, where the `a` is still at row 0, column 0. Only the comment on `check_laws` advises a
   key with no symmetry. Should README.md say so too?
3. **A group of your own can be slow to make, within the default limit.** `generated_by` took 10 s
   for the 7,680 ways to permute and negate five inputs and negate an output, and 43 s for the 8,192
   that 13 separate swaps make. That follows README.md's rule, but its slowest example is 2.2 s.
4. **A cell can be accepted, and then panic when it's read.** Writing `Int.min_value()` as the row
   and column, as one might for "no move", succeeds for `XX.` / `O..` / `O..`. `each` then panics
   with an overflow. Should the write panic instead?

## 2027-01-07, a second review, at 2ef4f80

**One bug was found, in the time that a merge takes.** I saw no wrong answer or lost entry.

### Bug: a small merge is slow if `turn_key` holds a large table
**Input.** Keys are 4×5 boards held as the 20 bits of an Int. The map is
`SymMap.new(grid.flips(), by_table(_, _, table), symmap.unchanged)`, where `by_table` returns
`table[Int(transform)][key]` from a `List<List<Int>>` of 32 MB. Make one book and one part. For each
`n` below 100,000, write `n` in the part for the ten keys from `10 * n`, call `book.merge(part)`, and
remove those keys from the part.

**The right answer** comes in under a second. With `part.each((key, value) => book.put(key, value))`
in place of the merge, the job takes 0.25 s. The ticket wants a merge to replace that loop, in a time
that follows the part's size, and README.md says that it costs one copy of the group and a write for
each entry.

**What it did.** The built program took 160 s to make the same book. Each merge takes about 1.5 ms,
even of an empty part. It doesn't happen if the table is in a `Frozen`, which README.md doesn't
mention. It matters less if each part is a new map, since making one took 2 ms.

### What else I tried
The first review compared ready-made maps with a model, so I tried other types, known counts and
costs, from separate built programs. All of these were right:

- Bracelets with three interchangeable colors made 22 entries whose forms add up to 729, with ten
  types of item, such as the extremes of u64 and i128, empty text, lists, tuples, Frozens and Boxes.
- A cube's faces in four colors made 240 entries, and the graphs on six points made 156.
- The 6,561 pairs of tiles in three interchangeable colors, written by 16 tasks and then merged, made
  332 entries. Sixteen tasks then read each pair's overlay back.
- `none` works as a transformation and as a color. So does a group generated by one flip that also
  swaps the players.
- A NaN is refused inside a Frozen, Box, Map, optional, tile or grid.
- 200,000 entries with a 19×19 key and overlay took about 880 bytes each, for 722 bytes of items.
  Three million writes, merges and removals leaked no memory that I could see. Large keys that differ
  in only two cells were no slower than README.md says.

### More gaps for the owner to decide
The first review's four still stand, as the code hasn't changed.

5. **`check_laws` is too slow for an ordinary test of a large pair,** though README.md says to call
   it there. With the grid's eight turns and six colors, which is within the default limit, a test of
   just `abc` / `def` / `a..` ran out of steps, so `stet test` was inconclusive. With
   `set_time_limit`, one 8×8 key took 93 s. Built, that took 17 s, and 19×19 took 88 s. Five colors
   passed for the small key. The comment on `check_laws` says that it tries every pair, but
   README.md's Cost says that a call turns its key once for each transformation. Should it give this
   cost, or should there be a quicker check that tries less?
6. **`from_lines` makes a cell of each Char, and not of each symbol that you see.** Pasted emoji
   stones often end in an invisible U+FE0F. The rows `"⚫\u{fe0f}."` and `"⚪\u{fe0f}."` look 2×2, but
   make a 2×3 grid with no failure, and their mirror image, typed the same way, isn't found.
7. **A `turn_value` that normalizes makes a key with no symmetry refuse a value.** With an angle that
   turns as `(angle + 90 * steps).floor_mod(360)`, writing -10 for the ring 1, 2, 3, 4 fails with
   "rotate(0) leaves the key as it is, but changes the value". NOTES.md has this rule, but README.md
   explains that refusal only under rounding.
