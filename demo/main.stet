// A program that uses the package. It solves tic-tac-toe with one entry for each position, however
// the board is turned, recognizes a rhythm from any of its beats, and then finds a chord's root
// with a group of its own.

import symmap { SymMap }
import symmap/grid { Cell, Grid }
import symmap/group { Group }
import symmap/ring

// The score is for the player to move: 1 for a win, 0 for a draw and -1 for a loss. It keeps all
// the best moves, since a single one could lack its board's symmetry and be refused.
data Advice { score: Int, moves: Set<Cell> = Set() }

type Book = SymMap<grid.Transform, Grid<Char>, Advice>
type Downbeats = SymMap<ring.Transform, List<Char>, Int>

const winning_lines = [
  [0, 1, 2],
  [3, 4, 5],
  [6, 7, 8],
  [0, 3, 6],
  [1, 4, 7],
  [2, 5, 8],
  [0, 4, 8],
  [2, 4, 6],
]

fn turn_advice(transform: grid.Transform, board: Grid<Char>, advice: Advice) -> Advice {
  Advice { score: advice.score, moves: grid.turn_cells(transform, board, advice.moves) }
}

fn has_won(board: Grid<Char>, player: Char) -> Bool {
  winning_lines.any(line => line.all(at => board.items[at] == player))
}

// Returns the position's score, and adds it and all that can follow it to the book.
fn solve(edit book: Book, board: Grid<Char>, player: Char, opponent: Char) -> Int {
  if book.get(board) is some(found) { return found.value.score }

  free = board.cells().filter(cell => board.at(cell) == '.')
  var best = Advice { score: -1 }
  if not has_won(board, opponent) {
    if free.is_empty() { best.score = 0 }
    for cell in free {
      var next = copy board
      next.at(cell) = player

      // allow(may-not-terminate): Each move fills one of the board's nine cells.
      score = -solve(edit book, next, opponent, player)
      if score > best.score { best = Advice { score } }
      if score == best.score { best.moves.add(cell) }
    }
  }

  book.put(board, best)
  best.score
}

fn print_advice(book: Book, board: Grid<Char>) {
  found = book.get(board) else panic("the book has every position that can be reached")
  var marked = copy board
  for cell in found.value.moves { marked.at(cell) = '*' }
  Console.print("\nThe best moves (*) in one of {found.form_count} forms, by {found.transform}:")
  for row in marked.rows() { Console.print("  {row.map(mark => "{mark}").join(" ")}") }
}

fn show_tic_tac_toe() {
  var book = Book.new(grid.rotations_and_reflections(), grid.turn, turn_advice)
  _ = solve(edit book, Grid.filled(3, 3, '.'), 'X', 'O')
  Console.print("Tic-tac-toe has {book.size()} positions, up to symmetry.")
  print_advice(book, grid.from_lines(["XO.", "...", "..."]))
  print_advice(book, grid.from_lines(["..X", "..O", "..."]))
}

fn show_rhythms() {
  var downbeats = Downbeats.new(ring.rotations(8), ring.turn, ring.turn_position)
  for rhythm in ["x..x..x.", "x.xxx.xx"] {
    downbeats.put(rhythm.char_list(), 0) catch error {
      Console.print("\n{rhythm} has no single downbeat: {error}.")
    }
  }

  heard = "x.x..x.."
  if downbeats.get(heard.char_list()) is some(found) {
    Console.print("{heard} has its downbeat at position {found.value}.")
  }
}

// Notes and intervals are both counted in semitones, from C.
fn add_semitones(first: Int, second: Int) -> Int { (first + second) % 12 }

fn transpose_chord(interval: Int, chord: List<Int>) -> List<Int> {
  chord.map(note => add_semitones(note, interval)).sorted()
}

fn transpose_root(interval: Int, _chord: List<Int>, root: Int) -> Int {
  add_semitones(root, interval)
}

fn show_chords() {
  intervals = Group<Int>.generated_by([1], add_semitones)
  var roots = SymMap.new(intervals, transpose_chord, transpose_root)
  roots.put([0, 4, 7], 0) catch _ { panic("a major chord has no symmetry") }
  if roots.get([2, 7, 11]) is some(found) {
    Console.print("\nThe chord [2, 7, 11] has its root at {found.value}.")
  }
}

fn main() {
  show_tic_tac_toe()
  show_rhythms()
  show_chords()
}
