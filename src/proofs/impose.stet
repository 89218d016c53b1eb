// Why imposing a plan loses no quilt that meets it, and changes nothing outside an unpicked hole.
part of board

// Crossing off from these choices could end with `other`, and the plan allows all of it.
pub spec fn is_way(other: [Mask], choices: [Mask], allowed: Allowed, sample: Grid) -> Bool {
  is_narrowing(other, choices)
    and is_stable(other, allowed.plan.width + 1, sample)
    and allowed.admits(other)
}

pub spec fn has_no_way(choices: [Mask], allowed: Allowed, sample: Grid) -> Bool {
  opaque
  every other: [Mask] { not is_way(other, choices, allowed, sample) }
}

// Crossing off from a full board, down to what's allowed, always leaves some square with nothing.
pub spec fn has_no_board(allowed: Allowed, sample: Grid) -> Bool {
  opaque
  layout = allowed.plan.layout()
  layout.size() <= most_squares
    and has_no_way(layout.filled(sample.patches_used()), allowed, sample)
}

// Crossing off from a full board, down to what's allowed, leaves just these choices.
pub spec fn is_board_for(choices: [Mask], allowed: Allowed, sample: Grid) -> Bool {
  opaque
  layout = allowed.plan.layout()
  full = layout.filled(sample.patches_used())
  layout.size() <= most_squares
    and is_way(choices, full, allowed, sample)
    and loses_no_way(choices, full, allowed, sample)
}

pub spec fn loses_no_way(fewer: [Mask], choices: [Mask], allowed: Allowed, sample: Grid) -> Bool {
  opaque
  is_narrowing(fewer, choices) and every other: [Mask] {
    if is_way(other, choices, allowed, sample) { is_narrowing(other, fewer) }
  }
}

proof fn ways_last(fewest: [Mask], fewer: [Mask], choices: [Mask], allowed: Allowed, sample: Grid) {
  require loses_no_way(fewer, choices, allowed, sample)
  claim if loses_no_way(fewest, fewer, allowed, sample) {
    loses_no_way(fewest, choices, allowed, sample)
  }

  claim if has_no_way(fewer, allowed, sample) { has_no_way(choices, allowed, sample) }
}

// The board from before the hole was unpicked is a way, so none of its choices is lost.
proof fn imposes_on_hole(
  after: [Mask],
  refilled: [Mask],
  before: [Mask],
  allowed: Allowed,
  center: Int,
  radius: Int,
  full: [Mask],
  sample: Grid,
) {
  require is_unpicked(refilled, before, allowed.plan.layout(), center, radius, full, sample)
  require allowed.admits(before), is_stable(before, allowed.plan.width + 1, sample)
  require is_narrowing(before, full)

  spec layout = allowed.plan.layout()
  spec most = allowed.applied_to(full)
  claim not has_no_way(refilled, allowed, sample)
  claim if loses_no_way(after, refilled, allowed, sample) {
    is_unpicked(after, before, layout, center, radius, most, sample)
  }

  if loses_no_way(after, refilled, allowed, sample) {
    fitting.narrows_twice(before, after, refilled)
    prove every other: [Mask] {
      if could_fill(other, before, layout, center, radius, most, sample) {
        is_narrowing(other, after)
      }
    } by {
      if could_fill(other, before, layout, center, radius, most, sample) {
        allowed.admits_within(other, before, full)
        prove is_way(other, refilled, allowed, sample)
      }
    }
  }
}
