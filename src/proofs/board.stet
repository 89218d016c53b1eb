// The terms for the claims that spreading a change is exact.
part of board

// Whether the square is on the trail at `from` or later.
spec fn is_queued(square: Int, trail: [Change], from: Int) -> Bool {
  any at in 0..trail.size { at >= from and trail[at].square == square }
}

spec fn is_off_border(trail: [Change], choices: [Mask]) -> Bool {
  every change in trail { change.square < choices.size and choices[change.square] != 0 }
}

// Squares have only shrunk since `earlier`, and each one that has was added to the trail.
spec fn Board.follows<bytes>(self, earlier: Board<bytes>) -> Bool {
  @width == earlier.width
    and is_narrowing(@choices(), earlier.choices())
    and @trail.size >= earlier.trail.size
    and (every at in 0..earlier.trail.size { @trail[at] == earlier.trail[at] })
    and (every square in 0..@masks.size {
      @choices_at(square) == earlier.choices_at(square)
        or is_queued(square, @trail, earlier.trail.size)
    })
    and (if is_off_border(earlier.trail, earlier.choices()) {
      is_off_border(@trail, @choices())
    } else {
      true
    })
}
