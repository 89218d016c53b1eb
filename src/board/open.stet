// Opens a board, on which each square starts with every choice that can fit there.
part of board

// Returns a board on which each square has every patch of the sample that the plan allows and that
// can fit there, or none if that leaves a square with nothing.
pub fn Board.open<bytes>(allowed: Allowed, unions: Unions<bytes>) -> Board<bytes>? {
  claim never panics
  claim (result is none) == has_no_board(allowed, unions.sample)
  claim if result is some(board) {
    board.layout() == allowed.plan.layout()
      and board.is_ready(unions.sample)
      and allowed.admits(board.choices())
      and is_board_for(board.choices(), allowed, unions.sample)
  }

  Plan { width, height, .. } = allowed.plan
  var board = Board.blank(width, height, unions)
  whole = Area { left: 0, top: 0, right: width, bottom: height }
  if board.lay_out(unions) and board.impose(allowed, whole, unions) { board } else { none }
}

// Returns a board on which no square has any choices yet.
fn Board.blank<bytes>(width: Size, height: Size, unions: Unions<bytes>) -> Board<bytes> {
  spec layout = Layout { width, height }
  proved require (width + 1) * (height + 2) <= most_squares
  claim never panics
  claim layout.size() <= most_squares
  claim result.layout() == layout and result.trail.is_empty() and result.is_for(unions.sample)
  claim every square in 0..result.masks.size { result.choices()[square] == 0 }

  stride = width + 1
  size = stride * (height + 2) + 2 * margin
  every_patch = unions.sample.patches_used()
  proof can_hold_patches<bytes>(every_patch, unions)
  prove has_bit(every_patch, unions.sample.patches[0])
  Board {
    width,
    height,
    masks: List.filled(size, Packed.of<bytes>(0)),
    counts: List.filled(size, u8(0)),
    every_patch,
    inland: Inland.of(every_patch, unions, proof_only(layout)),
    trail: [],
    window: Window.new<bytes>(),
    offsets: window_offsets(stride),
  }
}

// Gives each square every patch that can fit there, or returns false if one is left with nothing.
// Away from the edges every square is left with the same choices, so only a frame has to spread.
fn Board.lay_out<bytes>(edit self, unions: Unions<bytes>) -> Bool {
  proved require @trail.is_empty() and @is_for(unions.sample)
  proved require every square in 0..@masks.size { @choices()[square] == 0 }
  claim never panics
  claim if result { @is_ready(unions.sample) }

  // Whatever crossing off could end with is on the board. So if it returns false, that can't end
  // well.
  claim every other: [Mask] {
    if is_narrowing(other, @full()) and is_stable(other, @width + 1, unions.sample) {
      result and is_narrowing(other, @choices())
    }
  }

  whole = Area { left: 0, top: 0, right: @width, bottom: @height }
  @refill(whole, @every_patch)
  prove @choices() == @full()
  Inland { choices: inland, depth } = @inland
  thickness = depth + 1
  if min(@width, @height) <= 2 * thickness { return @spread_from(whole, unions) }

  // The quilt is large enough to have an inland square.
  proof @layout().places(depth, depth)
  proof if inland == 0 {
    no_room_inland(@every_patch, depth, @layout(), unions.sample)
  }

  if inland == 0 { return false }
  if depth > 0 {
    @refill(
      Area { left: depth, top: depth, right: @width - depth, bottom: @height - depth },
      inland,
    )
  }

  spec start = @choices()
  proof only_frame_spreads(start, @inland, @every_patch, @layout(), unions.sample)

  frame = [
    Area { ..whole, bottom: thickness },
    Area { ..whole, right: thickness },
    Area { ..whole, left: @width - thickness },
    Area { ..whole, top: @height - thickness },
  ]
  for done, strip in frame {
    invariant @trail.is_empty() and is_narrowing(@choices(), start)
    invariant every square in 0..@masks.size {
      if is_stable_at(start, square, @width + 1, unions.sample)
          or any earlier in 0..done { @layout().is_in(square, frame[earlier]) } {
        is_stable_at(@choices(), square, @width + 1, unions.sample)
      }
    }

    if not @spread_from(strip, unions) { return false }
  }

  true
}
