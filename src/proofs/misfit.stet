// Why adding kept squares one at a time ends as if crossing off had started with them all.
part of misfit

proof fn passes_dot(choices: [Mask], allowed: Allowed, count: Size, sample: Grid) {
  require count < allowed.plan.kept.squares.size, allowed.plan.kept.squares[count] is none
  require is_board_for(choices, allowed.keeping_first(count), sample)
  claim is_board_for(choices, allowed.keeping_first(count + 1), sample)
}

// The last three requirements are what `Board.restrict` claims.
proof fn adds_square(
  does_fit: Bool,
  after: [Mask],
  before: [Mask],
  allowed: Allowed,
  count: Size,
  square: Int,
  mask: Mask,
  sample: Grid,
) {
  spec so_far = allowed.keeping_first(count)
  spec with_it = allowed.keeping_first(count + 1)
  spec stride = allowed.plan.width + 1

  require count < allowed.plan.kept.squares.size, 0 <= square < before.size
  require is_board_for(before, so_far, sample), with_it.narrows(so_far, square, mask)
  require if does_fit {
    is_narrowing(after, before) and is_subset(after[square], mask)
  }

  require if does_fit { is_stable(after, stride, sample) }
  require every other: [Mask] {
    if is_narrowing(other, before)
        and is_subset(other[square], mask)
        and is_stable(other, stride, sample) {
      does_fit and is_narrowing(other, after)
    }
  }

  claim not has_no_board(so_far, sample)
  claim if does_fit { is_board_for(after, with_it, sample) } else { has_no_board(with_it, sample) }
  claim if does_fit {
    is_narrowing(after, allowed.plan.layout().filled(sample.patches_used()))
  }

  full = allowed.plan.layout().filled(sample.patches_used())
  prove is_way(before, full, so_far, sample)
  prove every other: [Mask] {
    if is_way(other, full, with_it, sample) { does_fit and is_narrowing(other, after) }
  } by {
    if is_way(other, full, with_it, sample) {
      prove so_far.admits(other) and is_subset(other[square], mask)
      prove is_way(other, full, so_far, sample)
    }
  }

  if does_fit {
    fitting.narrows_twice(after, before, full)
    so_far.admits_fewer(after, before)
  }
}

proof fn keeps_all(choices: [Mask], allowed: Allowed, sample: Grid) {
  require is_board_for(choices, allowed.keeping_first(allowed.plan.kept.squares.size), sample)
  claim not has_no_board(allowed, sample)
}
