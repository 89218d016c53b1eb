// What it means for a board's choices to fit together, said a patch at a time. Only claims use it.
//
// `choices` is in reading order, with `stride` places from one row to the next. A place with no
// choices is part of the padding.
import ./grid { Grid, Side }
import ./patch { Mask }
import ./unions { is_beside, may_lie }

pub spec fn is_subset(some_patches: Mask, more_patches: Mask) -> Bool {
  every bit in 0..64 {
    if has_bit(some_patches, bit) { has_bit(more_patches, bit) }
  }
}

pub spec fn neighbour(square: Int, side: Side, stride: Int) -> Int {
  match side {
    :right => square + 1
    :below => square + stride
    :left => square - 1
    :above => square - stride
  }
}

// Each choice of the square on that side has a partner here, with which it makes a sample's seam.
pub spec fn fits(here: Mask, side: Side, there: Mask, sample: Grid) -> Bool {
  every b in 0..64 {
    if has_bit(there, b) { may_lie(b, side, here, sample) }
  }
}

// This square gives no reason to cross off any choice of its neighbours.
pub spec fn is_stable_at(choices: [Mask], square: Int, stride: Int, sample: Grid) -> Bool {
  every side: Side {
    next = neighbour(square, side, stride)
    if 0 <= square < choices.size and 0 <= next < choices.size and choices[square] != 0 {
      fits(choices[square], side, choices[next], sample)
    }
  }
}

// Checking patches one by one would find nothing to cross off.
pub spec fn is_stable(choices: [Mask], stride: Int, sample: Grid) -> Bool {
  every square in 0..choices.size { is_stable_at(choices, square, stride, sample) }
}

// `fewer` is `choices` with some crossed off, but never a square's last.
pub spec fn is_narrowing(fewer: [Mask], choices: [Mask]) -> Bool {
  fewer.size == choices.size and every square in 0..choices.size {
    is_subset(fewer[square], choices[square]) and (fewer[square] == 0) == (choices[square] == 0)
  }
}

// Crossing off could end with `other`, if the square were restricted to the mask.
pub spec fn is_way_to_restrict(
  other: [Mask],
  choices: [Mask],
  square: Int,
  mask: Mask,
  stride: Int,
  sample: Grid,
) -> Bool {
  is_narrowing(other, choices)
    and 0 <= square < other.size
    and is_subset(other[square], mask)
    and is_stable(other, stride, sample)
}

// Restricting the square to the mask doesn't lead to a dead end.
pub spec fn can_restrict(
  choices: [Mask],
  square: Int,
  mask: Mask,
  stride: Int,
  sample: Grid,
) -> Bool {
  opaque
  any other: [Mask] {
    is_way_to_restrict(other, choices, square, mask, stride, sample)
  }
}

// `after` is what restricting the square leaves, with nothing crossed off needlessly.
pub spec fn has_restricted(
  after: [Mask],
  choices: [Mask],
  square: Int,
  mask: Mask,
  stride: Int,
  sample: Grid,
) -> Bool {
  opaque
  is_way_to_restrict(after, choices, square, mask, stride, sample) and every other: [Mask] {
    if is_way_to_restrict(other, choices, square, mask, stride, sample) {
      is_narrowing(other, after)
    }
  }
}

// Choices fit beside a square if they're within its lookup, and can't otherwise, however it
// shrinks.
pub proof fn what_fits(here: Mask, side: Side, lookup: Mask, sample: Grid) {
  require is_beside(lookup, side, here, sample)
  claim every there: Mask {
    if is_subset(there, lookup) { fits(here, side, there, sample) }
  }

  claim every fewer: Mask {
    every there: Mask {
      if is_subset(fewer, here) and fits(fewer, side, there, sample) { is_subset(there, lookup) }
    }
  }
}

pub proof fn narrows_twice(fewest: [Mask], fewer: [Mask], choices: [Mask]) {
  require is_narrowing(fewest, fewer), is_narrowing(fewer, choices)
  claim is_narrowing(fewest, choices)
  claim every square in 0..choices.size {
    (fewest[square] == choices[square])
      == (fewest[square] == fewer[square] and fewer[square] == choices[square])
  }
}

pub proof fn subset_is_smaller(some_patches: Mask, more_patches: Mask) {
  claim if is_subset(some_patches, more_patches) { some_patches <= more_patches } by bits
}

// Only a square's own loss can give it a reason to cross off its neighbours' choices.
pub proof fn stays_stable(fewer: [Mask], choices: [Mask], stride: Int, sample: Grid) {
  require is_narrowing(fewer, choices)
  claim every square in 0..choices.size {
    if fewer[square] == choices[square] and is_stable_at(choices, square, stride, sample) {
      is_stable_at(fewer, square, stride, sample)
    }
  }
}

// A number that falls whenever a choice is crossed off, which shows that crossing off ends.
pub spec fn weight(choices: [Mask]) -> Int {
  opaque

  claim result >= 0

  choices.sum(mask => Int(mask))
}

pub proof fn weighs_less(fewer: [Mask], choices: [Mask]) {
  require is_narrowing(fewer, choices)
  decreases choices.size
  claim weight(fewer) <= weight(choices)
  claim every square in 0..choices.size {
    fewer[square] == choices[square] or weight(fewer) < weight(choices)
  }

  if choices.size > 0 {
    last = choices.size - 1
    weighs_less(fewer[..last], choices[..last])
    subset_is_smaller(fewer[last], choices[last])
  }
}

pub proof fn subset_counts_less(some_patches: Mask, more_patches: Mask) {
  require is_subset(some_patches, more_patches)
  claim some_patches == more_patches
    or some_patches.count_ones() < more_patches.count_ones() by bits

  prove some_patches & ~more_patches == 0 by bits
}
