// The terms and lemmas for the proof that spreading a change is exact.
part of board

// Whether the square is on the trail at `from` or later.
spec fn is_queued(square: Int, trail: [Change], from: Int) -> Bool {
  any at in 0..trail.size { at >= from and trail[at].square == square }
}

spec fn is_off_padding(trail: [Change], choices: [Mask]) -> Bool {
  every change in trail { change.square < choices.size and choices[change.square] != 0 }
}

// What the choices were before the changes on the trail.
spec fn Board.undone(self) -> [Mask] { undone(@choices(), @trail) }

spec fn undone(choices: [Mask], trail: [Change]) -> [Mask] {
  opaque

  decreases trail.size

  last = trail.last() else return choices
  if last.square >= choices.size { return choices }
  undone(choices.with_item_at(last.square, last.before), trail[..trail.size - 1])
}

proof fn undoes_last(choices: [Mask], trail: [Change], square: Square, mask: Mask) {
  require square < choices.size

  spec longer = trail + [Change { square, before: choices[square] }]
  claim undone(choices.with_item_at(square, mask), longer) == undone(choices, trail)
}

// Squares have only shrunk since `earlier`, and each one that has was added to the trail.
spec fn Board.follows<bytes>(self, earlier: Board<bytes>) -> Bool {
  @width == earlier.width
    and is_narrowing(@choices(), earlier.choices())
    and @trail.size >= earlier.trail.size
    and (every at in 0..earlier.trail.size { @trail[at] == earlier.trail[at] })
    and (every square in 0..@masks.size {
      @choices()[square] == earlier.choices()[square]
        or is_queued(square, @trail, earlier.trail.size)
    })
    and (if is_off_padding(earlier.trail, earlier.choices()) {
      is_off_padding(@trail, @choices())
    } else {
      true
    })
}

proof fn can_hold_patches<bytes>(every_patch: Mask, unions: Unions<bytes>) {
  require every bit in 0..64 { has_bit(every_patch, bit) == unions.sample.has_patch(bit) }
  claim can_hold<bytes>(every_patch)

  prove every bit in 0..64 {
    if has_bit(every_patch, bit) { bit < 8 * bytes }
  }
}

spec fn is_in_quilt(trail: [Change], layout: Layout) -> Bool {
  every change in trail { change.square < layout.size() and layout.has(change.square) }
}

proof fn stays_queued(trail: [Change], change: Change, from: Int) {
  require from <= trail.size
  claim is_queued(change.square, trail + [change], from)
  claim every square: Int {
    if is_queued(square, trail, from) { is_queued(square, trail + [change], from) }
  }
}

// Leaving a square only the choices in the mask is the first step of a restriction.
proof fn starts_restriction(choices: [Mask], square: Int, mask: Mask, stride: Int, sample: Grid) {
  require 0 <= square < choices.size, choices[square] != 0

  spec fewer = choices[square] & mask
  spec start = choices.with_item_at(square, fewer)
  claim is_subset(fewer, mask) and fewer <= choices[square]
  claim if fewer != 0 { is_narrowing(start, choices) }
  claim if fewer != 0 and is_stable(choices, stride, sample) {
    every other in 0..choices.size {
      other == square or is_stable_at(start, other, stride, sample)
    }
  }

  claim every other: [Mask] {
    if is_narrowing(other, choices) and is_subset(other[square], mask) {
      fewer != 0 and is_narrowing(other, start)
    }
  }
}

pub proof fn Board.has_its_padding(self, sample: Grid) {
  require @is_ready(sample)
  claim @layout().is_padded(@choices())
    and is_narrowing(@choices(), @layout().filled(sample.patches_used()))
}

// A square only joins the trail when it loses a choice, so this never rises.
spec fn Board.work_left(self) -> Int { weight(@choices()) + @trail.size }
