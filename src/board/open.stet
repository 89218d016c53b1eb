// Opens a board, on which each square starts with every choice that can fit there.
part of board

// Returns a board on which each square has every patch of the sample that can fit there, or none if
// that leaves a square with nothing.
pub fn Board.open<bytes>(width: Size, height: Size, unions: Unions<bytes>) -> Board<bytes>? {
  spec layout = Layout { width, height }
  proved require (width + 1) * (height + 2) <= 1 << 48
  claim never panics
  claim layout.size() <= 1 << 48
  claim if result is some(board) { board.layout() == layout and board.is_ready(unions.sample) }

  // Whatever crossing off could end with is on the board. So if there's no board, it can't end
  // well.
  claim every other: [Mask] {
    if is_narrowing(other, layout.filled(unions.sample.patches_used()))
        and is_stable(other, width + 1, unions.sample) {
      result is some(board) and is_narrowing(other, board.choices())
    }
  }

  stride = width + 1
  size = stride * (height + 2) + 2 * margin
  every_patch = unions.sample.patches_used()
  proof can_hold_patches<bytes>(every_patch, unions)
  prove has_bit(every_patch, unions.sample.patches[0])
  var board = Board {
    width,
    height,
    masks: List.filled(size, Packed.of<bytes>(0)),
    counts: List.filled(size, u8(0)),
    every_patch,
    inland: Inland.of(every_patch, unions, proof_only(layout)),
    trail: [],
    window: Window.new<bytes>(),
    offsets: window_offsets(stride),
  }

  if board.lay_out(unions) { board } else { none }
}

// Does the same, but leaves no choice that the plan rules out.
pub fn Board.as_allowed<bytes>(allowed: Allowed, unions: Unions<bytes>) -> Board<bytes>? {
  claim never panics
  claim (result is none) == has_no_board(allowed, unions.sample)
  claim if result is some(board) {
    board.layout() == allowed.plan.layout()
      and board.is_ready(unions.sample)
      and allowed.admits(board.choices())
      and is_board_for(board.choices(), allowed, unions.sample)
  }

  Plan { width, height, .. } = allowed.plan
  var board = try Board.open(width, height, unions)
  whole = Area { left: 0, top: 0, right: width, bottom: height }
  if board.impose(allowed, whole, unions) { board } else { none }
}

// Away from the edges every square is left with the same choices, so only a frame has to spread.
fn Board.lay_out<bytes>(edit self, unions: Unions<bytes>) -> Bool {
  proved require @trail.is_empty() and @is_for(unions.sample)
  proved require every square in 0..@masks.size { @choices()[square] == 0 }
  claim never panics
  claim if result { @is_ready(unions.sample) }
  claim every other: [Mask] {
    if is_narrowing(other, @full()) and is_stable(other, @width + 1, unions.sample) {
      result and is_narrowing(other, @choices())
    }
  }

  whole = Area { left: 0, top: 0, right: @width, bottom: @height }
  @refill(whole, @every_patch)
  prove @choices() == @full()
  Inland { choices: inland, depth } = @inland
  thickness = depth + 1
  if min(@width, @height) <= 2 * thickness { return @spread_from(whole, unions) }
  proof @layout().places(depth, depth)
  proof if inland == 0 {
    no_room_inland(@every_patch, depth, @layout(), unions.sample)
  }

  if inland == 0 { return false }
  if depth > 0 {
    @refill(
      Area { left: depth, top: depth, right: @width - depth, bottom: @height - depth },
      inland,
    )
  }

  spec start = @choices()
  proof only_frame_spreads(start, @inland, @every_patch, @layout(), unions.sample)

  frame = [
    Area { ..whole, bottom: thickness },
    Area { ..whole, right: thickness },
    Area { ..whole, left: @width - thickness },
    Area { ..whole, top: @height - thickness },
  ]
  for done, strip in frame {
    invariant @trail.is_empty() and is_narrowing(@choices(), start)
    invariant every square in 0..@masks.size {
      if is_stable_at(start, square, @width + 1, unions.sample)
          or any earlier in 0..done { @layout().is_in(square, frame[earlier]) } {
        is_stable_at(@choices(), square, @width + 1, unions.sample)
      }
    }

    if not @spread_from(strip, unions) { return false }
  }

  true
}
