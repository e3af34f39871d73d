# Notes

## Open questions
None.

## Rules that must always hold
1. Keys that are related by a transformation share one entry, and unrelated keys never do.
2. Reading with the key that I last wrote gives the very value that I wrote, bit for bit, whatever
   `turn_value` does. A merge counts as writing each entry as it was written to the other map.
3. Reading with another form gives my value turned once, by a transformation that takes my key to
   that form. So if a key has no symmetry, reading with it turned gives exactly what turning my
   value once in that way gives, even where turning rounds.
4. A value that isn't equal to itself, or lacks a symmetry of its own key, is refused, and a refusal
   changes nothing.
5. A value that's equal to itself, and has every symmetry of its key, is never refused.
6. An entry is filed under the smallest form of its key. That's by `<`, with no order from the user.
7. A lookup's transformation points from the stored entry to mine. It turns the stored key into mine
   exactly, and the value up to rounding. Its count is the number of distinct forms that my key has.
8. Only a group is accepted as a set of transformations.
9. An entry holds no second copy of its key or its value.
10. Every recoloring group and paired group really is a group.
11. A direction that points from a cell to its neighbor still does after all three are turned, and
    tiles whose touching sides match still match.
12. If both halves of a pair obey the laws, and their order makes no difference, the pair obeys the
    laws.
13. A merge leaves the other map as it was.
14. An entry of mine that a merge doesn't replace reads exactly as it did before.
15. My map grows by exactly the number that a merge tells me.
16. A merge's time follows the part's entries. It doesn't grow with the book, or with the data that
    my turning holds.
17. A refused merge changes nothing.
18. Lines that differ only by U+FE0E or U+FE0F make the same grid, or fail in the same way.
19. If the other map has another group, `turn_key` or `turn_value`, a merge writes each of its
    entries to my map, in its order of visiting, with the key and value that it was written with:
    - If one lacks a symmetry that its key has in my map, the whole merge is refused.
    - Several that are one entry in my map count once, with the first's place and the last's value.
    - One whose forms are several entries in my map brings only the one that has its written key.

## Other rules
- `check_laws` is a call of its own, and no part of `put`.
- A map holds rings of one size. A list of another size panics, and so does writing a position
  that's off the ring. Merging in a ring of another size panics before it changes anything.
- A transformation that's listed twice counts once. An empty set is refused, as it has no identity.
- If a key is symmetric, several transformations reach its smallest form. A lookup reports the
  inverse of the first, in the group's order.
- A grid's group lists whichever it has of these, in this order: identity, rotate_90, rotate_180,
  rotate_270, flip_left_right, flip_top_bottom, transpose and anti_transpose.
- A generated group lists its generators, and then what each member makes when each generator
  follows it.
- Grids are ordered by height, then width, and then items row by row. So an oblong grid is filed
  lying flat, if its group can lay it flat. Cells are ordered by row, and then by column.
- A ring's transformation is shown as `rotate(n)` or `reverse_and_rotate(n)`.
- A write replaces the entry for every form of its key.
- `each` visits entries in the order that they were added, except that removing one moves the last
  into its place.
- A grid may have no rows or no columns. A cell that's a value may lie outside its grid, and
  turning it panics only if its new row or column doesn't fit an Int. A write tries only its key's
  symmetries, so that panic can come in a later `get`, `remove` or `each`.
- A grid's overlay may have another shape than its key. A ring's has to have the ring's size.
- A ring has at least one item.
- Two different values that compose as the same transformation are refused.
- `each` may be slower than a plain Map's loop. It turns one key and one value for an entry that was
  written in another form than its smallest, and that cost is accepted.
- The identity counts as a symmetry of every key. So a value that `turn_value` changes or rounds
  even for the identity is refused for lacking that symmetry.
- A recoloring is shown with every color in my list's order, as `recolor(X to O, O to X)`. A pair is
  shown as `(first, second)`.
- A recoloring belongs to its list of colors. Composing it with one from another list panics, even
  if that list has the same colors in another order.
- A recoloring group or a paired group of exactly `max_size` is made. Every group has its identity,
  so a `max_size` of 0 refuses them all.
