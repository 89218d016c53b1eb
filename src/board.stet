// A quilt in the making: the choices that each square has left.
//
// This file has the board itself, and `restrict`, which is how a square loses choices. Each of the
// board's other jobs has a part in board/.
part board/finish, board/impose, board/open, board/trail, board/unpick, board/windows
part proofs/board, proofs/finish, proofs/impose, proofs/unpick, proofs/view

import ./allowed { Allowed }
import ./fitting { fits, is_narrowing, is_stable, is_stable_at, is_subset, neighbour, weight }
import ./grid { Grid, Side }
import ./inland { Inland, no_room_inland, only_frame_spreads }
import ./layout { Area, Layout, margin, most_squares }
import ./packed { Packed, can_hold }
import ./patch { Mask, Patch }
import ./places { Part, Places }
import ./plan { Plan }
import ./unions { Around, Unions }
import ./window { Outcome, Window, are_live, has_spread, is_fenced, is_inner, is_stable_inside }

// A square's place in the board's list. Squares are in reading order, with gaps between the rows.
pub type Square = Size

// A square that has shrunk, and the choices that it had until then.
data Change { square: Square, before: Mask }

// It's padded with squares that have no choices, above, below and between the rows. They have
// nothing to lose, so a change stops at them, and the hot loop needs no test for the quilt's edges.
pub type Board<bytes> {
  pub readonly width: Size,
  pub readonly height: Size,
  masks: List<Packed<bytes>>,
  pub readonly counts: List<u8>,  // how many choices each square has
  every_patch: Mask,              // all that are in the sample
  inland: Inland,
  // The changes that are being spread. It's both the queue of work and the log for undoing it.
  trail: List<Change>,
  window: Window<bytes>,
  offsets: [Int; places.capacity],  // from the center of a window to each of its places
}
  claim @masks.size == Layout { width: @width, height: @height }.size()
  claim are_offsets(@offsets, @width + 1)
  claim is_counted(@counts, packed.unpacked(@masks))
  // No mask that's put on the board is cut short.
  claim can_hold<bytes>(@every_patch) and can_hold<bytes>(@inland.choices)
  claim every change in @trail {
    can_hold<bytes>(change.before) and change.square < @masks.size
  }

// The board is between changes, each square has some of the sample's patches, and checking them one
// by one would find nothing to cross off.
pub spec fn Board.is_ready(self, sample: Grid) -> Bool {
  @trail.is_empty()
    and @is_for(sample)
    and is_narrowing(@choices(), @full())
    and is_stable(@choices(), @width + 1, sample)
}

// What the board worked out when it was opened is right for this sample.
spec fn Board.is_for(self, sample: Grid) -> Bool {
  @every_patch == sample.patches_used()
    and @every_patch != 0
    and @inland.is_right(@every_patch, @layout(), sample)
}

// The choices before any were crossed off.
pub spec fn Board.full(self) -> [Mask] { @layout().filled(@every_patch) }

pub spec fn is_counted(counts: [u8], choices: [Mask]) -> Bool {
  counts.size == choices.size
    and every square in 0..choices.size { counts[square] == choices[square].count_ones() }
}

pub spec fn Board.layout(self) -> Layout { Layout { width: @width, height: @height } }

pub fn Board.square_at(self, x: Size, y: Size) -> Square {
  proved require x <= @width and y < @height
  claim never panics
  claim result == @layout().square_at(x, y)

  proof @layout().places(x, y)
  margin + (y + 1) * (@width + 1) + x
}

pub inline fn Board.choices_at(self, square: Square) -> Mask { @masks[square].mask() }

pub spec fn Board.choices(self) -> [Mask] { packed.unpacked(@masks) }

// Returns a square's column and row.
pub fn Board.place_of(self, square: Square) -> (Size, Size) {
  proved require @layout().has(square)
  claim never panics
  claim result.0 == @layout().column(square) and result.1 == @layout().row(square)

  ((square - margin) % (@width + 1), (square - margin) / (@width + 1) - 1)
}

// Leaves a square only some of its choices, and spreads the change. At a dead end, where some
// square would be left with nothing, it returns false and leaves the board as it was.
pub inline fn Board.restrict<bytes>(
  edit self,
  square: Square,
  mask: Mask,
  unions: Unions<bytes>,
) -> Bool {
  require @trail.is_empty()
  proved require @layout().is_padded(@choices()) and @layout().has(square)
  claim never panics
  claim @trail.is_empty()
  claim if not result { @choices() == (old self).choices() }

  // What's left is the old choices with some crossed off, and nothing more could be.
  claim if result {
    is_narrowing(@choices(), (old self).choices()) and is_subset(@choices_at(square), mask)
  }

  claim if result and is_stable((old self).choices(), old @width + 1, unions.sample) {
    is_stable(@choices(), old @width + 1, unions.sample)
  }

  // Nothing is crossed off needlessly, and there's no false dead end. Whatever else crossing off
  // could end with is still on the board.
  claim every other: [Mask] {
    if is_narrowing(other, (old self).choices())
        and is_subset(other[square], mask)
        and is_stable(other, old @width + 1, unions.sample) {
      result and is_narrowing(other, @choices())
    }
  }

  fewer = @choices_at(square) & mask
  spec view = @view(square)
  spec before = @choices()
  proof @layout().finds(square)
  proof starts_restriction(before, square, mask, @width + 1, unions.sample)
  if fewer == 0 { return false }
  if @suits_neighbours(square, fewer, unions) {
    @set(square, fewer)
    return true
  }

  @copy_to_window(square)
  spec copied = @window.choices()
  proof view.is_fenced(copied, before)
  outcome = @window.narrow(fewer, unions, proof_only(view.live()))
  proof view.narrows_center(outcome, fewer, copied, @window.choices(), before, unions.sample)
  :narrowed(inside, on_rim) = outcome else return false
  spec start = before.with_item_at(square, fewer)
  spec pasted = view.pasted(before, @window.choices(), inside.joined(on_rim))
  if not on_rim.is_empty() {
    has_settled = @spread_past_window(square, inside, on_rim, unions)
    proof if has_settled {
      restricts(@choices(), pasted, start, before, view, on_rim, mask, unions.sample)
    }

    return has_settled
  }

  @copy_from_window(square, inside)
  prove @choices() == pasted
  proof restricts(pasted, pasted, start, before, view, on_rim, mask, unions.sample)
  true
}

// Whether the square could have just these choices, and cost its neighbours none of theirs.
inline fn Board.suits_neighbours<bytes>(
  self,
  square: Square,
  mask: Mask,
  unions: Unions<bytes>,
) -> Bool {
  proved require can_hold<bytes>(mask) and @width + 1 <= square < @masks.size - (@width + 1)
  claim never panics
  claim if result {
    is_stable_at(@choices().with_item_at(square, mask), square, @width + 1, unions.sample)
  }

  stride = @width + 1
  Around { right, below, left, above } = unions.around(Packed.of<bytes>(mask))
  lost = (@choices_at(square + 1) & ~right)
    | (@choices_at(square + stride) & ~below)
    | (@choices_at(square - 1) & ~left)
    | (@choices_at(square - stride) & ~above)
  lost == 0
}

fn Board.refill<bytes>(edit self, area: Area, choices: Mask) {
  proved require can_hold<bytes>(choices) and @layout().has_area(area)
  claim never panics
  claim every square in 0..@masks.size {
    @choices()[square]
      == if @layout().is_in(square, area) { choices } else { (old self).choices()[square] }
  }

  for y in area.top..area.bottom {
    invariant every square in 0..@masks.size {
      @choices()[square]
        == if @layout().is_in(square, area) and @layout().row(square) < y {
          choices
        } else {
          (old self).choices()[square]
        }
    }

    proof @layout().has_run(area.left, area.right, y)
    start = @square_at(0, y)
    @masks[start + area.left..start + area.right].fill(Packed.of<bytes>(choices))
    @counts[start + area.left..start + area.right].fill(u8(choices.count_ones()))
  }
}

inline fn Board.set<bytes>(edit self, square: Square, mask: Mask) {
  proved require can_hold<bytes>(mask)
  claim square < @masks.size and @choices() == (old self).choices().with_item_at(square, mask)

  @masks[square].set(mask)
  @counts[square] = u8(mask.count_ones())
}
