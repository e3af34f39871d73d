# Reviews

## 2027-01-07, at 2266a31

**No bug was found.** The gaps below are for the owner to decide.

### What I tried
I added the package to a separate program, and built that.

- 230,000 random writes, removals and merges among three maps agreed with a brute-force model, in
  values, refusals, counts, transformations and order of visiting. They covered empty and oblong
  grids, arrows, tiles with recolored labels, rings of 1 to 8 and shuffles, with signed bytes,
  non-ASCII text, NaN, -0.0 and values that round. Of those, 46,000 were merges, including a map
  into itself and maps whose groups differ in size or order.
- A part of ten grids merged in 8 to 14 µs, with a book of a thousand entries or nearly two million,
  even when both maps were in one record or list.
- Many ties: a blank board with 40,320 transformations took 12 ms to write, and a ring of 100,000
  equal items took 2 s as bytes and 12 s as Chars.
- Both of README.md's examples print what it says, and the demo finds its 765 positions.

If a group doesn't list its identity first, `each` and `get` can give zeros of opposite sign for a
symmetric key's smallest form. Both are the value turned once, so the rules allow it.

### Gaps for the owner to decide
README.md or NOTES.md names each of these. They're listed by how much they could hurt.

1. **A merge of maps with different groups can lose answers without warning.** This is the open
   question in NOTES.md. Should such a merge be refused?
   - A part with rotations has 1 for the ring `abc` and 2 for `acb`. Merging it into an empty book
     with reflections too returns 1, and `abc` reads 2 there.
   - A part with all eight turns is given a move for `XX.` / `O..` / `O..`, and then the same move
     for its quarter turn `OOX` / `..X` / `...`. Merging it into an empty book with `mirror()`
     returns 1. The part has both boards, but the book has only the second.
2. **`check_laws` can miss a pair whose halves' order matters,** if the key that it's given is
   symmetric. With `mirror()` paired with `rotations()`, it passes for `XO.` / `...` / `.OX` and the
   center cell. After writing row 0, column 0 for `ab` / `cd`, that map reads row 1, column 1 for
   `ac` / `bd`, where the `a` is still at row 0, column 0. Only the comment on `check_laws` advises a
   key with no symmetry. Should README.md say so too?
3. **A group of your own can be slow to make, within the default limit.** `generated_by` took 10 s
   for the 7,680 ways to permute and negate five inputs and negate an output, and 43 s for the 8,192
   that 13 separate swaps make. That follows README.md's rule, but its slowest example is 2.2 s.
4. **A cell can be accepted, and then panic when it's read.** Writing `Int.min_value()` as the row
   and column, as one might for "no move", succeeds for `XX.` / `O..` / `O..`. `each` then panics
   with an overflow. Should the write panic instead?
