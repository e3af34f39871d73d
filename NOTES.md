# Notes

## Open questions
- The spec doesn't say which way "the transformation used" points. A lookup returns the one that
  turns the stored entry into the asker's orientation. `Group.inverse` gives the other.
- The spec says "a finite set of transformations", but its promises can only hold if the set is
  closed and associative, with an identity and inverses. So any other set is refused, and
  `Group.generated_by` completes one on request.
- The promises also need the user's two actions to agree with the group. Checking that takes time
  that's quadratic in the group's size, so it's a call of its own, `check_laws`, and no part of `put`.
- A ring's group is for one size of list, since the spec has one set of transformations for a map.
  A list of another size, or a position off the ring, is the caller's mistake, and panics as a bad
  index does. Should one map hold rings of several sizes?
- "Smallest" is by Stet's `<`, which variants and optionals lack, so a board of them can't be a key.
  Should a map take an order from its user?
- "Exactly the value just written" is judged by `==`. So a value that holds a NaN is refused, though
  it lacks no symmetry, and a `turn_value` such as `0.0 - x` can give back 0.0 for -0.0. One that
  rounds, such as `1.0 - p`, can have a value refused for one form of a key and taken for another.
  Should an entry also keep its value as it was written, so that such floats read back exactly?

## Rules that must always hold
1. Keys that are related by a transformation share one entry, and unrelated keys never do.
2. Reading with the key that I just wrote gives exactly the value that I wrote.
3. Reading with a transformed key gives the value transformed in the same way.
4. A value that lacks a symmetry of its own key is refused, and a refusal changes nothing.
5. An entry is filed under the smallest form of its key.
6. A lookup's transformation really turns the stored entry into mine, and its count is the number
   of distinct forms that my key has.

## Other rules
- A transformation that's listed twice counts once. An empty set is refused, as it has no identity.
- If a key is symmetric, several transformations reach its smallest form. A lookup reports the
  inverse of the first, in the group's order.
- A grid's group lists whichever it has of these, in this order: identity, rotate_90, rotate_180,
  rotate_270, flip_left_right, flip_top_bottom, transpose and anti_transpose.
- A generated group lists its generators, and then what each member makes when each generator
  follows it.
- Grids are ordered by height, then width, and then items row by row. So an oblong grid is filed
  lying flat, if its group can lay it flat. Cells are ordered by row, and then by column.
- A ring's transformation is shown as `rotate(n)` or `reverse_and_rotate(n)`.
- A write replaces the entry for every form of its key.
- `each` visits entries in the order that they were added, except that removing one moves the last
  into its place.
- Values are compared by `==`. One that wouldn't read back equal is refused, and so is any NaN.
- A grid may have no rows or no columns. A cell that's a value may lie outside its grid, and
  turning it panics only if its new row or column doesn't fit an Int.
- A grid's overlay may have another shape than its key. A ring's has to have the ring's size.
- A ring has at least one item.
- Two different values that compose as the same transformation are refused.
