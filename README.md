# symmap

This Stet package has a map that treats rotated, reflected or otherwise transformed keys as one
entry. Store the best move for a board, and ask with that board turned on its side: the map finds
the entry, and turns the move to match. So a table of board positions, tile shapes or necklaces
holds each of them once, and not once for every orientation.

Its main rules are proved, and the rest are tested.
[The last section](#whats-proved-and-whats-only-tested) begins with a summary of which are which.

## The words used here

- A **transformation** is one way to change a key, such as a quarter turn, a reflection or a swap of
  two players. To **turn** a key or a value is to apply any transformation to it. The **identity**
  is the transformation that changes nothing.
- A **group** is the set of transformations that a map uses. It has to include the identity, one
  that undoes each of its members, and the **composition** of any two, which does one and then the
  other.
- A key's **forms** are all the keys that the group turns it into, including itself. They share one
  entry, which is filed under the form that's smallest by `<`.
- A **symmetry** of a key or a value is a transformation that leaves it as it is. An empty square
  board has all eight rotations and reflections as symmetries, and so has just one form. A key that
  only the identity leaves alone is said to have no symmetry.
- A function that turns keys or values has to obey two **laws**: the identity changes nothing, and
  doing two transformations is the same as doing their composition.
- A **grid** is a rectangle of items, and a **ring** is a list whose end joins its start. In this
  text, `ab` / `cd` is a grid of two rows. An **overlay** is a second grid or ring that's stored as
  the value, such as a score for each cell.

## Getting started

Add the package to your project with `stet add PATH/TO/THIS/FOLDER local/symmap`.

To make a map, give it a group and two turning functions: `turn_key` turns a key, and `turn_value`
turns a value. The package has all three [ready-made](#ready-made-transformations) for grids and
rings. Then write with `put` and read with `get`, using whichever form of the key you have.

```stet
import local/symmap { SymMap }
import local/symmap/grid { Cell, Grid }

type Moves = SymMap<grid.Transform, Grid<Char>, Cell>

fn main() {
  var moves = Moves.new(grid.rotations_and_reflections(), grid.turn, grid.turn_cell)
  moves.put(grid.from_lines(["XX.", "O..", "O.."]), Cell { row: 0, column: 2 })

  // The same position, a quarter turn clockwise.
  if moves.get(grid.from_lines(["OOX", "..X", "..."])) is some(found) {
    Console.print("{found.value} in one of {found.form_count} forms")
  }
}
```

This prints `Cell { row: 2, column: 2 } in one of 8 forms`. [demo/main.stet](demo/main.stet) solves
tic-tac-toe in 765 entries, and shows a ring and a group of its own. Build it with
`stet build demo/main.stet -o tmp/demo`.

## The map

A `SymMap<T, K, V>` has transformations of type T, keys of type K and values of type V.

| Call | What it does |
|-|-|
| `SymMap.new(group, turn_key, turn_value)` | Makes an empty map. |
| `put(key, value)` | Files the entry under the key's smallest form, in place of any that was there. |
| `get(key)` | Returns none, or the `value` in your orientation, the `transform` that turned the stored entry into yours, and your key's `form_count`. |
| `has(key)`, `remove(key)` | Work on any form of the key. `remove` returns the value in your orientation. |
| `merge(other)` | Brings in another map's entries, in place of any that you have for their keys, and returns how many were new. |
| `size()`, `each(visit)` | Count and visit the entries. `each` gives the smallest form of a key, and the value for that form. |
| `canonical(key)` | Returns any key's smallest form, and the transformations that reach it. |
| `check_laws(key, value)` | Tests your `turn_key` and `turn_value` on the forms of [one key and value](#checking-the-laws). |

An entry keeps its value as you wrote it. Reading with the form of the key that you last wrote gives
that value, bit for bit. Any other form gives it turned once, by a transformation that takes the
written key to that form. This goes for `get`, `remove` and `each`.

### Values that are refused

`put` fails with `:lacks_symmetry(transform)` if a transformation leaves the key alone but changes
the value. "The top left corner" of an empty board is such a value, since it could be any corner.
Store the set of all four instead.

The identity is a symmetry of every key. So **a `turn_value` that normalizes makes every key refuse
a value outside its range.** If yours brings each angle into 0 to 359, even the identity changes -10
to 350, and -10 is refused. Bring a value into range before you write it.

With any key, `put` fails with `:not_equal_to_itself` for a value such as one that holds a NaN,
whose symmetry can't be judged. Nothing else is refused. The failure's type includes the
transformation's, so a function that writes to both a map of grids and a map of rings has to catch
one of them.

### Merging two maps

A merge brings one map's entries into another, as when several tasks each work out some of a large
table. Here the map that receives them is called the **book**, and the map that they come from is
the **part**.

`book.merge(part)` writes each of the part's entries to the book, with the key and value that it was
written with. A replaced entry keeps its place in the order that `each` visits them, and new ones
follow in the part's order. The part is left as it was, and the two maps stay separate.

A part that turns just as the book does is never refused, if `turn_key` obeys the laws. One with
another group or other functions is filed by the book's, so each entry brings only the forms that
the book relates to its written key. If several become one there, the last one's value wins, in the
part's order of visiting. If `put` would refuse any of them, `merge` fails in the same way, and
changes nothing. Merging in a ring of another size panics.

## Ready-made transformations

Two modules have the groups and turning functions for grids and rings.

| | `symmap/grid` | `symmap/ring` |
|-|-|-|
| Keys | A `Grid` of any width and height | A `List` of the group's size. Any other size panics. |
| Groups | `rotations_and_reflections()`, `rotations()`, `flips()`, `mirror()` | `rotations_and_reflections(size)`, `rotations(size)` |
| `turn_key` | `turn` | `turn` |
| `turn_value` for one place | `turn_cell` | `turn_position` |
| for a Set of places | `turn_cells` | `turn_positions` |
| for a second grid or list | `turn_overlay` | `turn_overlay` |

For a value with no orientation, such as a score, pass `symmap.unchanged`.

A cell that's a value may lie outside its grid, and turns like any other so long as its new row and
column fit an Int. **A cell so far off that turning it overflows can be written, and then panics
when it's read in another form,** by `get`, `remove` or `each`. That's because a write tries only
its key's symmetries. So don't use `Int.min_value()` as a row or a column to mean "no move".

A key's items have to be Ordered, and Stet's variants and optionals aren't. So for a board of your
own `type Stone = empty | black | white`, fill the grid with `Int(stone)`.

`grid.from_lines` makes one cell of each character, except for the invisible U+FE0E and U+FE0F that
often follow a pasted ⚫ or ⚪. Those make no cell, wherever they stand, and don't count toward a
line's length. A symbol of several other characters, such as a flag, is still several cells. A grid
that's made in any other way, as by `Grid.from_rows`, keeps every item.

## Items that turn

`turn` and `turn_overlay` only move items. If yours change too, as pipes do, write
`turn_item(transform, item)` for one of them. It has to obey the [laws](#the-words-used-here).

| Where the item is | What to give the map |
|-|-|
| In a key | `grid.turn_with(_, _, turn_item)`, or the same from `ring` |
| In an overlay | `grid.turn_overlay_with(_, _, _, turn_item)`, or the same from `ring` |
| It's the whole value | `symmap.as_value(turn_item)` |

If Stet can't infer their types, name the map's type, as the examples here do. `symmap/grid` has
these ready-made:

| Type | Its `turn_item` | What it is |
|-|-|-|
| `Direction` | `turn_direction` | `grid.up`, `right`, `down` or `left`, ordered and shown so. It turns as the step from a cell to its neighbor does. |
| `Set<Direction>` | `turn_directions` | Only for values, since a Set can't be in a key. |
| `Tile<Label>` | `turn_tile` | Has a label on its `top`, `right`, `bottom` and `left`, and is ordered by those. `side(direction)` gives one. Each goes where its side's direction goes. |

## Recolorings

A **recoloring** exchanges items that are interchangeable, such as two players' marks. Those items
are its **colors**. In `symmap/recolor`, `permutations(colors)` makes the group of all the ways to
exchange the ones that you list. An unlisted item never changes, and a color that's listed twice
counts once, at its first place. The group is in dictionary order of what your list becomes, ranking
colors by their place in it, so the identity is first.

`turn_item(recoloring, item)` says what an item becomes. That, `turn_list`, `turn_grid` and
`turn_tiles`, which recolors the labels in a grid of tiles, can each be a `turn_key`. For a
`turn_value`, pass one to `symmap.as_value`.

## Two groups at once

You may want a position to count as the same both when its board is turned and when its players are
swapped. In `symmap/pair`, `pair.of(firsts, seconds)` makes one group of any two, even if they're
paired already. It has every `Pair { first, second }` of their transformations, in the first group's
order, and within that the second's. Those two are the pair's **halves**, and it turns by the first
and then by the second.

```stet
import local/symmap { SymMap }
import local/symmap/grid { Grid }
import local/symmap/pair { Pair }
import local/symmap/recolor { Recoloring }

type Winners = SymMap<Pair<grid.Transform, Recoloring<Char>>, Grid<Char>, Char>

fn main() {
  var winners = Winners.new(
    pair.of(grid.rotations_and_reflections(), recolor.permutations(['X', 'O'])),
    pair.turn(_, _, grid.turn, recolor.turn_grid),
    // Turning the board leaves its winner unchanged, and swapping the players swaps it.
    pair.turn_value(_, _, _, grid.turn, symmap.unchanged, symmap.as_value(recolor.turn_item)),
  )
  winners.put(grid.from_lines(["XXX", "OO.", "..."]), 'X')

  // The same position, a quarter turn clockwise and with the players swapped.
  if winners.get(grid.from_lines([".XO", ".XO", "..O"])) is some(found) {
    Console.print("{found.value} wins, in one of {found.form_count} forms")
  }
}
```

This prints `O wins, in one of 16 forms`. `pair.turn` takes each half's `turn_key`.
`pair.turn_value` takes the first half's `turn_key`, and then each half's `turn_value`, since the
second is given the key as the first half left it.

**The halves have to give the same result in either order,** for keys and for values. Moving items
and recoloring them do, but a grid's mirror and its rotations don't. `pair.of` can't tell, so call
`check_laws` in your tests. A pass speaks only for the forms of your key and value, and a symmetric
key can hide a broken law, so [choose a key with no symmetry](#checking-the-laws).

`pair.of` and `recolor.permutations` fail at once with `:too_large(max_size)`, a `group.SizeError`,
if the group would have more transformations than their `max_size`. That's 10,000 by default.

## Your own transformations

In `symmap/group`, `Group.of(transforms, compose)` takes the whole set, and refuses one that isn't
closed or associative, lacks an identity or an inverse, or has two names for one transformation.
A set is closed if it has the composition of any two of its members, and `compose(first, second)`
means `first` and then `second`. `Group.generated_by(generators, compose)` takes just a few
transformations, the **generators**, and works out all that they can be composed into, up to a
`max_size` that's 10,000 by default. A large group is [slow to make](#cost).

Then write `turn_key(transform, key)` and `turn_value(transform, key, value)`, which is given the
value's key as it was before the transformation. Both have to obey the [laws](#the-words-used-here).
The map doesn't check those as it runs, so test them as the next section says.

## Checking the laws

Call `check_laws(key, value)` in your tests. **A pass speaks only for the forms of that key and
value, and a symmetric key can hide a broken law.** The grid's mirror paired with its rotations
gives wrong answers, yet passes for `XO.` / `...` / `.OX` and the center cell, which a half turn
leaves as they are.

- **Choose a key with no symmetry.** If your group only moves items, make them all different, and
  give a grid at least two rows and two columns, as in `abc` / `def`. If it recolors too, a
  recoloring may undo a turn, so use every color, in a lopsided shape among items that never change.
  For the colors a, b and c, `abc` / `a..` / `...` will do.
- **To tell that yours has none,** expect `map.canonical(key).reached_by.size` to be 1. It then has
  as many forms as the group has transformations, which a lookup's `form_count` shows too.
- **Choose a value that turning changes,** such as a corner cell and not the center.
- **Try several keys,** with each shape and kind of item that your functions treat differently. Even
  a key with no symmetry says nothing about an unrelated one.

The check tries every two transformations, so its [cost](#cost) grows with the square of the group's
size. With the grid's eight turns and six colors, an ordinary test runs out of steps. So give the
same functions a group with fewer colors. To try this test, save it as src/laws.tests and run
`stet test`:

```stet
import local/symmap { SymMap }
import local/symmap/grid { Cell, Grid }
import local/symmap/pair { Pair }
import local/symmap/recolor { Recoloring }

test "my turning obeys the laws with three of my colors" {
  moves = SymMap<Pair<grid.Transform, Recoloring<Char>>, Grid<Char>, Cell>.new(
    pair.of(grid.rotations_and_reflections(), recolor.permutations(['a', 'b', 'c'])),
    pair.turn(_, _, grid.turn, recolor.turn_grid),
    pair.turn_value(_, _, _, grid.turn, grid.turn_cell, symmap.unchanged),
  )
  board = grid.from_lines(["abc", "a..", "..."])
  expect moves.canonical(board).reached_by.size == 1
  expect moves.check_laws(board, Cell { row: 0, column: 1 }) succeeds
}
```

**That leaves unchecked every recoloring that moves one of your other colors,** alone or with a
turn. So it misses a fault that only those colors show, or that needs more than three at once. To
check the whole group, use a built program, or begin the test with a limit such as
`set_time_limit(10m)`.

## Values whose turning rounds

A `turn_value` may round, as `1.0 - p` does. Values are compared by `==`, with no tolerance, which
sets three limits:

- Rounding can make a value lack a symmetry of a symmetric key. The point (2.9, 0.1) is meant to lie
  on a diagonal of a 3×3 tile, but reflecting it there gives (2.9, 0.10000000000000009), so a tile
  with that symmetry refuses it. The identity is a symmetry of every key, so have `turn_value`
  return the value untouched for that.
- Rounding can make `check_laws` fail for a `turn_value` that's otherwise right. Give it values that
  turn exactly, such as 0.25.
- A lookup's `transform` turns the stored key into yours exactly, but the value that `each` gives
  into yours only up to rounding. Use the lookup's own `value`.

To avoid all three, store numbers that turn exactly: Ints in a small unit, such as tenths, or
Decimals, or floats that you first round to a binary fraction, such as a multiple of 1/1024.

## Cost

`put`, `get`, `has`, `remove` and `canonical` turn their key once for each transformation. With all
the rotations and reflections of a key made of bytes, that took about 0.4 µs for an 8×8 grid, 1.5 µs
for 19×19, 0.5 µs for a ring of 16, 50 µs for 1,000 and a second for 100,000.

With n transformations, `check_laws` composes n² pairs of them, and turns both the key and the value
twice for each. The grid's eight turns and three colors make 48 transformations and 2,304 pairs. Six
colors make 5,760 and 33 million. For a 3×3 grid and a cell in a built program, those took about
0.5 ms and 7 s, and a larger key takes longer.

An entry holds one key, one value and an index that says which form was written. Reading it in
another form turns the value once, and may turn the key once more, to give `turn_value` the written
key. So `each` took about 70 ns an entry for an 8×8 grid and a cell, and 230 ns for 19×19.

A merge costs about a write for each of the part's entries, which it holds aside until all are
accepted. It doesn't copy the group, your functions or any table that they hold. Parts of ten 8×8
grids took about 5 µs each with a book of a thousand entries, and 7 µs with two million. If you
merge a map into itself, Stet copies all of it before the call.

Making a group of your own composes every pair a few times, and twice more for each generator that
it finds in your list. With two generators, that took 55 ms for 720 transformations and 2.2 s for
5,040. **A group of your own near the default limit takes many seconds to make.** One of 7,680
transformations from four generators took 8 to 15 s, and more generators take longer.

Making a recoloring group or a paired group takes time roughly in proportion to its size. The grid's
eight turns took 1 ms with six colors, and 8 ms with seven. Each call still tries every pair, so a
lookup of an 8×8 grid took 2 µs with two colors, 0.8 ms with six and 6 ms with seven.

## What's proved, and what's only tested

In short, these rules are proved:

- Reading with the key that you just wrote gives exactly the value that you wrote.
- If `turn_key` obeys the laws, all the forms of a key share one entry, and no other key shares it.
  Reading with another form then gives your value turned once, and a value is refused exactly when
  it's a NaN or lacks a symmetry of its key.
- A refused write or merge changes nothing. If two maps have the very same group and functions, and
  `turn_key` obeys the laws, a merge brings in each entry that was written to the part, and leaves
  the book's others alone.
- Every `Group` really is a group.
- The ready-made turning functions obey the laws. Those for items that turn and for pairs need your
  own functions to obey them, and the order of a pair's halves has to make no difference.

The proofs use Ints in place of your own types, or F64s for some values. Each is about calls that
return, so none rules out a panic.

It's only tested that the map and the ready-made functions work together, and with other types. The
same goes for `each` and `as_value`, for what a merge of maps that turn differently brings in, for
building grids and for what calls cost. Whether your own functions obey the laws is
[for you to test](#checking-the-laws).

The rest of this section gives both lists in full.

### The map

These are proved for any group and any two functions, with Ints as the transformations, keys and
values. Those marked † are proved with F64s as the values.

- An entry is filed under its key's smallest form. Writing or removing it changes no other entry,
  and a refusal changes nothing.
- After a write succeeds, `get` and `remove` with that key give the value that was written, bit for
  bit. †
- A write fails with `:not_equal_to_itself` exactly when its value is a NaN. †
- A lookup's `transform` undoes the first transformation, in the group's order, that turns your key
  into its smallest form.
- `has` and `remove` agree with `get`. `size` goes up by one for a new entry and down by one for a
  removed one, and otherwise stays the same.

If `turn_key` obeys the laws, whatever `turn_value` does:

- Two keys share an entry exactly when a transformation turns one into the other.
- A value that isn't a NaN is refused exactly when it lacks a symmetry of its key, and the refusal
  names one that it lacks. †
- After a write, reading with another form of the key gives exactly the value turned once, by a
  transformation that leads to that form. If the key has no symmetry, that's the one that you turned
  it by. †
- After a write, reading with an unrelated key gives the value that it gave before.
- A lookup's `transform` turns the stored key into yours, and its `form_count` is the number of
  distinct forms that your key has.

If `turn_value` obeys them too, then after a write:

- Reading with a turned key gives the value turned in the same way, even if the key is symmetric.
- That lookup's `transform` turns the value that's read with the smallest form into yours.

`check_laws` is proved to pass exactly when the laws hold for the key and value that it's given.
They then hold for every form of those two, which is all that the rules above ask of a key and its
value. It says nothing about an unrelated key, or another value.

### Merging

These are proved for any two maps, with Ints as the transformations and keys, and F64s as values.

- A merge grows your map by exactly the number that it returns, and a refusal changes nothing.
- After a merge, your map has an entry for each incoming key, and any other entry reads exactly as
  it did before. Each of the other map's entries brings one key, rebuilt from its smallest form.
  That's only sure to be the key that was written if the other map's `turn_key` obeys the laws.

More is proved if the part has the very same group and functions as the book, and `turn_key` obeys
the laws. The part may have been filled by writes, removals and merges of other such parts.

- The merge is never refused. A key then reads exactly as it does in the part, or if the part lacks
  it, as it did before.
- The book's entries are stored in the same places, and new ones follow in the part's order. That
  `each` visits them so is only tested.
- Merging the part again brings nothing new.

The compiler ensures that a merge can't change the other map, and that a later change to one map
never shows in the other.

### Groups

These are proved for groups of Ints.

- Every `Group` is closed and associative, with no duplicates, and its identity and inverses work
  from both sides.
- `Group.of` keeps exactly the transformations that you list. If it refuses them, its reason is
  true, so it never refuses a real group.
- If `generated_by` returns a group, that has all of the generators.

These are proved for recolorings of Ints, and for pairs of any two groups of Ints.

- Every recoloring group and paired group is a group, in the same sense.
- A recoloring group's colors are exactly those that you list. It has each permutation of them once.
- A paired group has exactly every pair, in the order given above, and composes them half by half.
  It's refused exactly when it would be larger than `max_size`.

### Grids and rings

These are proved for grids and lists of Ints, of any size.

- `turn`, `turn_cell`, `turn_cells`, `turn_position`, `turn_positions` and `turn_overlay` all obey
  the laws.
- A cell or a position moves as its transformation's name says, and its item moves with it.
- A turned Set has exactly the turned places, and equal Sets stay equal, whatever their order. An
  overlay turns as a key does.
- A ring's group lists every rotation and then, if it has them, every reflection, by their steps.
- Writing one cell of a grid changes no other.

### Items that change

These are proved with Ints as the items, labels and colors, and as a pair's halves, keys and values.

- `turn_with` and `turn_overlay_with` move each item as `turn` does, and change it once by your
  function. If that obeys the laws, so do they.
- A direction that points from a cell to its neighbor still does after all three are turned. In a
  turned grid of tiles, touching sides match exactly if they did before.
- A turned Set has exactly the turned directions, and a tile's labels go where their sides'
  directions do. Turning a direction, a Set of them or a tile obeys the laws.
- A recoloring never changes an unlisted item, and never makes two different items the same.
  Recoloring an item, a list, a grid or a grid of tiles obeys the laws.
- If both halves obey the laws, and their order makes no difference, the pair obeys the laws.

### What's only checked or tested

These are checked at run time, and panic: a cell that's off the grid in `Grid.at`, a list, overlay,
position or second transformation that doesn't fit its ring, `Group.inverse` of a transformation
that isn't in the group, and composing recolorings of two different lists.

No proof joins the map's rules to the ready-made functions. Instead, the tests compare maps of grids
and rings, with Sets as their values, and of rings with interchangeable colors, with a model that
stores every orientation. They also fill maps with every small board and necklace, and check the
known counts. If your own values can be equal without being identical, as Sets can, your
`turn_value` has to keep equal values equal. Nothing checks that.

The rest is only tested:

- **The map:** that a new one is empty and keeps your group and functions, `each`, `as_value`, and
  that a NaN inside a larger value is refused.
- **A merge of maps that turn differently:** the values and order of the incoming entries, and when
  it's refused.
- **Cost:** that a call on a map allocates no more if its functions hold a table, nor a merge if the
  book is larger, and that small merges take at most three times as long as a loop of writes.
- **`check_laws`:** what a broken law names, and that the keys suggested above show that the order
  of the grid's mirror and rotations matters.
- **Your own groups:** that `Group.of` keeps your order and your `compose`, when `generated_by`
  refuses, and that it finds the smallest group and in what order.
- **Ready-made groups:** which transformations each grid group has and in what order, and that each
  group uses the `compose` that the laws are proved for.
- **Recolorings:** their group's order, when it's refused as too large, and that recoloring a list
  or a grid changes each item or label as `turn_item` does.
- **Pairs:** that a key or a value is turned by both halves, the first and then the second.
- **Grids:** building them, including which characters of a line make cells, listing their rows and
  cells, and that one with no cells turns at once.
- **Order and text:** how grids, cells, directions and tiles are ordered, and the text of failures,
  directions, recolorings, pairs and a ring's transformations.
