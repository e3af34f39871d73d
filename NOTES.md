# Notes

## Open questions
None.

## Rules that must always hold
1. Keys that are related by a transformation share one entry, and unrelated keys never do. The entry
   is filed under the form of its key that's smallest by `<`.
2. Reading with the key that I last wrote gives the very value that I wrote, bit for bit, whatever
   `turn_value` does.
3. Reading with another form gives my value turned once, by a transformation that takes my key to
   that form. So if a key has no symmetry, reading with it turned gives exactly what turning my
   value once in that way gives, even where turning rounds.
4. A value is refused exactly when it isn't equal to itself, or lacks a symmetry of its own key. A
   write or a merge that's refused changes nothing.
5. A lookup's transformation points from the stored entry to mine. It turns the stored key into mine
   exactly, and the value up to rounding. Its count is the number of distinct forms that my key has.
6. An entry holds no second copy of its key or its value.
7. A merge counts as writing each of the other map's entries to mine, in its order of visiting, with
   the key and value that it was written with. That's so even if the other map has another group,
   `turn_key` or `turn_value`:
   - If one lacks a symmetry that its key has in my map, the whole merge is refused.
   - Several that are one entry in my map count once, with the first's place and the last's value.
   - One whose forms are several entries in my map brings only the one that has its written key.
8. A merge grows my map by exactly the number that it tells me. It changes neither the other map nor
   any entry of mine that it doesn't replace.
9. A merge's time follows the other map's entries. It doesn't grow with my map, or with the data
   that my turning holds. The one exception is merging a map into itself, which copies all of it,
   including that data.
10. Every set of transformations is a group. One of my own is refused if it isn't, and every
    ready-made, recoloring or paired group really is one.
11. If both halves of a pair obey the laws, and their order makes no difference, the pair obeys the
    laws.
12. A direction that points from a cell to its neighbor still does after all three are turned, and
    tiles whose touching sides match still match.
13. Lines that differ only by U+FE0E or U+FE0F make the same grid, or fail in the same way.

## Other rules
- `each` visits entries in the order that they were added, except that removing one moves the last
  into its place.
- A transformation that's listed twice counts once. An empty set is refused, as it has no identity.
- A generated group lists its generators, and then what each member makes when each generator
  follows it.
- A grid's group lists whichever it has of these, in this order: identity, rotate_90, rotate_180,
  rotate_270, flip_left_right, flip_top_bottom, transpose and anti_transpose.
- Grids are ordered by height, then width, and then items row by row. So an oblong grid is filed
  lying flat, if its group can lay it flat. Cells are ordered by row, and then by column.
- A grid may have no rows or no columns, and its overlay may have another shape than it has.
- A ring has at least one item.
- A position that's off its ring panics as soon as it's written. Merging in a ring of another size
  panics before it changes anything.
- A recoloring belongs to its list of colors, and the same colors in another order are another list.
  One list's group doesn't have another's recolorings.
- A ring's transformation is shown as `rotate(n)` or `reverse_and_rotate(n)`. A recoloring is shown
  with every color in my list's order, as `recolor(X to O, O to X)`. A pair is shown as
  `(first, second)`.
