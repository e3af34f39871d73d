// These values keep a trail of the turns that they've been given, so one turn too many always
// shows, and so does a turn that's given the wrong key. The model is a list of what was written.

import symmap { SymMap }
import symmap/grid { Grid, Transform }
import symmap/group { Group }

type Board = Grid<Bool>
data Trail { symmetries: List<Transform>, turns: List<(Transform, Board)> = [] }
data Written { board: Board, trail: Trail }

// A step names its board by its bits. There are few, so that steps often meet.
type Bits = Int where 0 <= it < 64
type Step = put(Bits, List<Transform>) | remove(Bits)

fn board_of(width: Size, bits: Int) -> Board {
  var board = Grid.filled(2, width, false)
  for at, cell in board.cells() { board.at(cell) = ((bits >> at) & 1) == 1 }
  board
}

fn turn_trail(transform: Transform, board: Board, trail: Trail) -> Trail {
  if transform is :identity or trail.symmetries.has(transform) { return trail }
  Trail { ..trail, turns: trail.turns + [(transform, board)] }
}

fn ways(from: Board, to: Board) -> List<Transform> {
  Transform.all.filter(transform => grid.turn(transform, from) == to)
}

fn is_right(model: [Written], board: Board, answer: Trail?) -> Bool {
  last = model.first_where(written => not ways(written.board, board).is_empty())
    else return answer is none

  if last.board == board { return answer == last.trail }
  ways(last.board, board).any(way => answer == turn_trail(way, last.board, last.trail))
}

test "a value is read as it was written, or turned once" (steps: List<Step>, is_square: Bool) {
  // If the identity is listed last, it isn't a symmetric key's first way to itself.
  order = each(copy Transform.all[..], Transform.all.reversed())
  var map =
    SymMap<Transform, Board, Trail>.new(Group.of(order, grid.compose), grid.turn, turn_trail)
  var model = List<Written>()
  boards = List.filled_by(64, bits => board_of(if is_square { 2 } else { 3 }, bits))
  for step in steps {
    match step {
      :put(bits, symmetries) => {
        (board, trail) = (boards[bits], Trail { symmetries })
        lacking = ways(board, board).filter(way => turn_trail(way, board, trail) != trail)
        if lacking.is_empty() {
          expect map.put(board, trail) succeeds
          model.retain(written => ways(written.board, board).is_empty())
          model.push(Written { board, trail })
        } else {
          expect map.put(board, trail) fails :lacks_symmetry(named) and lacking.has(named)
        }
      }
      :remove(bits) => {
        expect is_right(model, boards[bits], map.remove(boards[bits]))
        model.retain(written => ways(written.board, boards[bits]).is_empty())
      }
    }
  }

  expect map.size() == model.size
  map.each((board, trail) => { expect is_right(model, board, trail) })
  for written in model {
    for transform in order {
      form = grid.turn(transform, written.board)
      expect is_right(model, form, map.get(form)?.value)
    }
  }
}
