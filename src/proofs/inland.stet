// Why it's safe to fill the middle of a board with the inland choices, and not spread them.
part of inland

// A depth is a Size, so it has to be below this for there to be one that's deeper.
const largest_size = 1 << 56

// However crossing off ends, the squares at this depth have only these choices.
spec fn is_all_inland(
  choices: Mask,
  depth: Size,
  every_patch: Mask,
  layout: Layout,
  sample: Grid,
) -> Bool {
  every other: [Mask] {
    if is_narrowing(other, layout.filled(every_patch))
        and is_stable(other, layout.stride(), sample) {
      every square in 0..other.size {
        if layout.is_inland(square, depth) { is_subset(other[square], choices) }
      }
    }
  }
}

// A square that's one deeper has such a square on each side, so it has to fit beside all four.
proof fn one_deeper(
  choices: Mask,
  fewer: Mask,
  around: Around,
  depth: Size,
  every_patch: Mask,
  layout: Layout,
  sample: Grid,
) {
  require every_patch != 0, is_around(around, choices, sample)
  require is_all_inland(choices, depth, every_patch, layout, sample)
  require fewer == choices & around.right & around.below & around.left & around.above
  claim is_subset(fewer, choices)
  claim every side: Side { fits(choices, side, fewer, sample) }
  claim if depth < largest_size { is_all_inland(fewer, depth + 1, every_patch, layout, sample) }

  prove every bit in 0..64 {
    has_bit(fewer, bit)
      == (has_bit(choices, bit)
        and has_bit(around.right, bit)
        and has_bit(around.below, bit)
        and has_bit(around.left, bit)
        and has_bit(around.above, bit))
  } by bits

  if depth < largest_size {
    prove every other: [Mask] {
      if is_narrowing(other, layout.filled(every_patch))
          and is_stable(other, layout.stride(), sample) {
        every square in 0..other.size {
          if layout.is_inland(square, depth + 1) { is_subset(other[square], fewer) }
        }
      }
    } by {
      prove every square in 0..other.size {
        if layout.is_inland(square, depth + 1) { is_subset(other[square], fewer) }
      } by {
        fits_from(other, square, :left, :right, choices, depth, layout, sample)
        fits_from(other, square, :right, :left, choices, depth, layout, sample)
        fits_from(other, square, :above, :below, choices, depth, layout, sample)
        fits_from(other, square, :below, :above, choices, depth, layout, sample)
      }
    }
  }
}

// The square has to fit on the `back` side of its neighbour.
proof fn fits_from(
  other: [Mask],
  square: Int,
  side: Side,
  back: Side,
  choices: Mask,
  depth: Size,
  layout: Layout,
  sample: Grid,
) {
  require side.dx == -back.dx, side.dy == -back.dy, depth < largest_size
  require layout.is_padded(other), is_stable(other, layout.stride(), sample)
  require 0 <= square < other.size, layout.is_inland(square, depth + 1)
  require every at in 0..other.size {
    if layout.is_inland(at, depth) { is_subset(other[at], choices) }
  }

  claim fits(choices, back, other[square], sample)

  layout.steps(square, side)
  next = neighbour(square, side, layout.stride())
  prove neighbour(next, back, layout.stride()) == square
  prove is_stable_at(other, next, layout.stride(), sample)
}

pub proof fn no_room_inland(every_patch: Mask, depth: Size, layout: Layout, sample: Grid) {
  require every_patch != 0, min(layout.width, layout.height) > 2 * depth
  require is_all_inland(0, depth, every_patch, layout, sample)
  claim every other: [Mask] {
    not (is_narrowing(other, layout.filled(every_patch))
      and is_stable(other, layout.stride(), sample))
  } by {
    layout.places(depth, depth)
  }
}

// Filling the middle loses nothing, and leaves nothing to cross off around the squares inside it.
pub proof fn only_frame_spreads(
  start: [Mask],
  inland: Inland,
  every_patch: Mask,
  layout: Layout,
  sample: Grid,
) {
  require every_patch != 0,
    inland.choices != 0,
    inland.depth < largest_size,
    inland.is_right(every_patch, layout, sample)
  require start.size == layout.size()
  require every square in 0..start.size {
    start[square]
      == if inland.depth > 0 and layout.is_inland(square, inland.depth) {
        inland.choices
      } else {
        layout.filled(every_patch)[square]
      }
  }

  claim is_narrowing(start, layout.filled(every_patch)) and layout.is_padded(start)
  claim every other: [Mask] {
    if is_narrowing(other, layout.filled(every_patch))
        and is_stable(other, layout.stride(), sample) {
      is_narrowing(other, start)
    }
  }

  claim every square in 0..start.size {
    if layout.is_inland(square, inland.depth + 1) or not layout.has(square) {
      is_stable_at(start, square, layout.stride(), sample)
    }
  } by {
    if layout.has(square) {
      layout.steps(square, :right)
      layout.steps(square, :below)
      layout.steps(square, :left)
      layout.steps(square, :above)
    }
  }
}
