// Finds the kept square that's in the way, when crossing off has shown that there's no quilt.
// Columns and rows here are the kept file's.
part proofs/misfit

import ./allowed { Allowed }
import ./board { Board, has_no_board, is_board_for, is_way }
import ./culprit { Culprit }
import ./fitting { is_narrowing, is_stable, is_subset }
import ./grid { Grid }
import ./patch { Mask }
import ./unions { Unions }

// There's no board with this kept square and those before it, but there is with just those.
pub spec fn is_first(found: Culprit, allowed: Allowed, sample: Grid) -> Bool {
  earlier = found.y * allowed.plan.kept.width + found.x
  found.reason is :misfit
    and allowed.plan.kept.get(found.x, found.y) is not none
    and has_no_board(allowed.keeping_first(earlier + 1), sample)
    and not has_no_board(allowed.keeping_first(earlier), sample)
}

// It starts with the edge and the border, and adds the kept squares in reading order. Returns none
// if no kept square is to blame.
pub simd fn first<bytes>(allowed: Allowed, unions: Unions<bytes>) -> Culprit? {
  proved require has_no_board(allowed, unions.sample)
  claim never panics
  claim if result is some(found) {
    is_first(found, allowed, unions.sample)
  } else {
    has_no_board(allowed.keeping_first(0), unions.sample)
  }

  plan = allowed.plan
  if plan.kept.height == 0 { return none }
  var board = try Board.open(allowed.keeping_first(0), unions)
  for at, square in plan.kept.squares {
    invariant board.layout() == plan.layout() and board.is_ready(unions.sample)
    invariant is_board_for(board.choices(), allowed.keeping_first(at), unions.sample)

    spec before = board.choices()
    proof if square is none { passes_dot(before, allowed, at, unions.sample) }
    if square is none { continue }

    (x, y) = (at % plan.kept.width, at / plan.kept.width)
    (column, row) = (plan.kept_left() + x, plan.kept_top() + y)
    proof allowed.keeps_one_more(at)
    proof plan.layout().places(column, row)
    proof board.has_its_padding(unions.sample)
    (here, mask) = (board.square_at(column, row), allowed.at(column, row))
    does_fit = board.restrict(here, mask, unions)
    proof adds_square(does_fit, board.choices(), before, allowed, at, here, mask, unions.sample)
    if not does_fit { return Culprit { x, y, reason: :misfit } }
  }

  proof keeps_all(board.choices(), allowed, unions.sample)
  panic("every kept square fits")
}
