// The terms and lemmas for the proof that spreading in the window is exact. They go from one place
// narrowing its neighbours, to a wave of places, to the waves in turn.
part of window

spec fn is_emptied(choices: Mask, lookup: Mask) -> Bool { choices & lookup == 0 and choices != 0 }

spec fn loses(choices: Mask, lookup: Mask) -> Int { Int(choices & lookup != choices) }

spec fn narrowed(place: Int, choices: [Mask], around: Around) -> [Mask] {
  require side <= place < choices.size - side

  choices
    .with_item_at(place + side, choices[place + side] & around.below)
    .with_item_at(place + 1, choices[place + 1] & around.right)
    .with_item_at(place - 1, choices[place - 1] & around.left)
    .with_item_at(place - side, choices[place - side] & around.above)
}

// One place has narrowed its neighbours exactly, and `sides` has those that shrank.
spec fn is_step(place: Int, sides: u64?, before: [Mask], after: [Mask], sample: Grid) -> Bool {
  opaque
  0 <= place < before.size
    and (every other: [Mask] {
      if before[place] != 0
          and is_narrowing(other, before)
          and is_stable_at(other, place, side, sample) {
        sides is not none and is_narrowing(other, after)
      }
    })
    and (if sides is some(bits) {
      bits < 1 << neighbour_bits
        and is_narrowing(after, before)
        and is_stable_at(after, place, side, sample)
        and every near in 0..before.size {
          (after[near] != before[near]) == has_place(bits, place - side, near)
            and (after[near] == before[near] or any to: Side { near == neighbour(place, to, side) })
        }
    } else {
      true
    })
}

proof fn step_by_lookup(place: Int, choices: [Mask], around: Around, sample: Grid) {
  require choices.size == room,
    side < place < places.count,
    is_around(around, choices[place], sample)

  spec is_dead_end = is_emptied(choices[place + side], around.below)
    or is_emptied(choices[place + 1], around.right)
    or is_emptied(choices[place - 1], around.left)
    or is_emptied(choices[place - side], around.above)
  spec bits = (1 << side) * loses(choices[place + side], around.below)
    + (1 << (reach + 1)) * loses(choices[place + 1], around.right)
    + (1 << reach) * loses(choices[place - 1], around.left)
    + loses(choices[place - side], around.above)
  claim every after: [Mask] {
    if is_dead_end { is_step(place, none, choices, after, sample) }
  }

  claim if not is_dead_end {
    is_step(place, u64(bits), choices, narrowed(place, choices, around), sample)
  }

  fitting.what_fits(choices[place], :below, around.below, sample)
  fitting.what_fits(choices[place], :right, around.right, sample)
  fitting.what_fits(choices[place], :left, around.left, sample)
  fitting.what_fits(choices[place], :above, around.above, sample)
  after = narrowed(place, choices, around)
  prove every other: [Mask] {
    if choices[place] != 0
        and is_narrowing(other, choices)
        and is_stable_at(other, place, side, sample) {
      not is_dead_end and is_narrowing(other, after)
    }
  } by {
    if choices[place] != 0
        and is_narrowing(other, choices)
        and is_stable_at(other, place, side, sample) {
      prove fits(other[place], :right, other[place + 1], sample)
      prove fits(other[place], :left, other[place - 1], sample)
      prove fits(other[place], :above, other[place - side], sample)
      prove is_subset(other[place + 1], after[place + 1])
      fitting.subset_is_smaller(other[place + side], after[place + side])
      fitting.subset_is_smaller(other[place + 1], after[place + 1])
      fitting.subset_is_smaller(other[place - 1], after[place - 1])
      fitting.subset_is_smaller(other[place - side], after[place - side])
    }
  }

  if not is_dead_end {
    four_bits(
      u64(bits),
      loses(choices[place + side], around.below),
      loses(choices[place + 1], around.right),
      loses(choices[place - 1], around.left),
      loses(choices[place - side], around.above),
    )
    prove is_narrowing(after, choices) and is_stable_at(after, place, side, sample)
  }
}

proof fn four_bits(bits: u64, below: Int, right: Int, left: Int, above: Int) {
  require 0 <= below <= 1, 0 <= right <= 1, 0 <= left <= 1, 0 <= above <= 1
  require bits == (1 << side) * below + (1 << (reach + 1)) * right + (1 << reach) * left + above
  claim every bit in 0..64 {
    has_bit(bits, bit)
      == (bit == side and below == 1
        or bit == reach + 1 and right == 1
        or bit == reach and left == 1
        or bit == 0 and above == 1)
  } by bits
}

// The word's places are live, and inside the rim.
spec fn can_go(word: u64, parity: Int, live: [Bool]) -> Bool {
  0 <= parity <= 1 and live.size == room and every place in 0..room {
    if has_place(word, parity, place) { live[place] and is_inner(place) }
  }
}

// A wave has got as far as `rest`. That and `shrunk` are counted from inside the rim.
spec fn is_midway(
  parity: Int,
  word: u64,
  rest: u64,
  shrunk: u64,
  before: [Mask],
  after: [Mask],
  live: [Bool],
  sample: Grid,
) -> Bool {
  opaque
  is_fenced(before, live)
    and can_go(word, parity, live)
    and is_narrowing(after, before)
    and (every place in 0..room {
      (after[place] != before[place]) == has_place(shrunk, 1 + parity, place)
        and (after[place] == before[place] or live[place])
    })
    and (every place in 0..room {
      if has_place(rest, side + 1 + parity, place) {
        has_place(word, parity, place)
      } else {
        not has_place(word, parity, place) or is_stable_at(after, place, side, sample)
      }
    })
    and every other: [Mask] {
      if is_narrowing(other, before) and is_stable_inside(other, live, sample) {
        is_narrowing(other, after)
      }
    }
}

// Each of the word's places has narrowed its neighbours exactly, and `shrunk` has those that
// shrank.
spec fn is_wave(
  parity: Int,
  word: u64,
  shrunk: u64?,
  before: [Mask],
  after: [Mask],
  live: [Bool],
  sample: Grid,
) -> Bool {
  opaque
  is_fenced(before, live)
    and (every other: [Mask] {
      if is_narrowing(other, before) and is_stable_inside(other, live, sample) {
        shrunk is not none and is_narrowing(other, after)
      }
    })
    and (if shrunk is some(bits) {
      is_narrowing(after, before) and every place in 0..room {
        (after[place] != before[place]) == has_place(bits, 1 - parity, place)
          and (after[place] == before[place] or live[place])
          and (not has_place(word, parity, place) or is_stable_at(after, place, side, sample))
      }
    } else {
      true
    })
}

proof fn starts_wave(parity: Int, word: u64, before: [Mask], live: [Bool], sample: Grid) {
  require is_fenced(before, live), can_go(word, parity, live)
  claim is_midway(parity, word, word >> first_bit, 0, before, before, live, sample)
}

proof fn after_place(
  parity: Int,
  word: u64,
  waiting: u64,
  rest: u64,
  bit: Int,
  sides: u64?,
  shrunk: u64,
  start: [Mask],
  before: [Mask],
  after: [Mask],
  live: [Bool],
  sample: Grid,
) {
  require 0 <= bit < inner_bits, has_bit(waiting, bit)
  require every k in 0..64 { has_bit(rest, k) == (has_bit(waiting, k) and k != bit) }
  require is_midway(parity, word, waiting, shrunk, start, before, live, sample)
  require is_step(side + 1 + parity + 2 * bit, sides, before, after, sample)
  claim if sides is none { is_wave(parity, word, none, start, after, live, sample) }
  claim if sides is some(bits) {
    is_midway(parity, word, rest, shrunk | (bits <<% bit), start, after, live, sample)
  }

  place = side + 1 + parity + 2 * bit
  unfold is_midway(parity, word, waiting, shrunk, start, before, live, sample)
  prove has_place(word, parity, place) and live[place] and is_inner(place) and before[place] != 0
  prove every other: [Mask] {
    if is_narrowing(other, start) and is_stable_inside(other, live, sample) {
      sides is not none and is_narrowing(other, after)
    }
  }

  if sides is some(bits) {
    joined = shrunk | (bits <<% bit)
    fitting.narrows_twice(after, before, start)
    fitting.stays_stable(after, before, side, sample)
    prove every near in 0..room {
      has_place(joined, 1 + parity, near)
        == (has_place(shrunk, 1 + parity, near) or has_place(bits, place - side, near))
    }

    prove every near in 0..room {
      (after[near] != start[near]) == has_place(joined, 1 + parity, near)
    }
  }
}

// Of the places that have changed, only those that are `next` have yet to narrow their neighbours.
spec fn is_spreading(
  now: [Mask],
  changed: Places,
  next: Places,
  start: [Mask],
  from: Places,
  live: [Bool],
  sample: Grid,
) -> Bool {
  opaque

  claim if result {
    is_fenced(now, live)
      and can_go(next.even & ~rim.even, 0, live)
      and can_go(next.odd & ~rim.odd, 1, live)
  } by {
    off_the_rim(next)
  }

  is_fenced(start, live)
    and is_narrowing(now, start)
    and are_live(changed, live)
    and (every place in 0..room {
      if from.has(place) or next.has(place) or now[place] != start[place] { changed.has(place) }
    })
    and (every place in 0..room {
      if changed.has(place) and is_inner(place) and not next.has(place) {
        is_stable_at(now, place, side, sample)
      }
    })
    and every other: [Mask] {
      if is_narrowing(other, start) and is_stable_inside(other, live, sample) {
        is_narrowing(other, now)
      }
    }
}

proof fn off_the_rim(next: Places) {
  claim every place in 0..places.capacity { rim.has(place) == not is_inner(place) } by bits
  claim every place in 0..room {
    has_place(next.even & ~rim.even, 0, place)
        == (has_place(next.even, 0, place) and is_inner(place))
      and has_place(next.odd & ~rim.odd, 1, place)
        == (has_place(next.odd, 1, place) and is_inner(place))
  } by bits
}

proof fn after_wave(
  parity: Int,
  shrunk: u64?,
  before: [Mask],
  after: [Mask],
  changed: Places,
  next: Places,
  start: [Mask],
  from: Places,
  live: [Bool],
  sample: Grid,
) {
  require 0 <= parity <= 1, is_spreading(before, changed, next, start, from, live, sample)
  require is_wave(
    parity,
    if parity == 0 { next.even & ~rim.even } else { next.odd & ~rim.odd },
    shrunk,
    before,
    after,
    live,
    sample,
  )
  claim if shrunk is some(bits) { weight(after) + Int(bits != 0) <= weight(before) }
  claim if shrunk is none { has_spread(:dead_end, start, after, from, live, sample) }
  claim if shrunk is some(bits) and parity == 0 {
    is_spreading(
      after,
      Places { ..changed, odd: changed.odd | (next.odd | bits) },
      Places { even: 0, odd: next.odd | bits },
      start,
      from,
      live,
      sample,
    )
  }

  claim if shrunk is some(bits) and parity == 1 and next.even == 0 {
    is_spreading(
      after,
      Places { ..changed, even: changed.even | bits },
      Places { even: bits, odd: 0 },
      start,
      from,
      live,
      sample,
    )
  }

  off_the_rim(next)
  if shrunk is some(bits) {
    fitting.narrows_twice(after, before, start)
    fitting.stays_stable(after, before, side, sample)
    fitting.weighs_less(after, before)
    if bits != 0 {
      prove has_place(bits, 1 - parity, 2 * bits.trailing_zeros() + 1 - parity)
    }

    if parity == 0 {
      joined_places(next.odd, bits, 1)
      joined_places(changed.odd, next.odd | bits, 1)
      unfold is_spreading(
        after,
        Places { ..changed, odd: changed.odd | (next.odd | bits) },
        Places { even: 0, odd: next.odd | bits },
        start,
        from,
        live,
        sample,
      )
    } else {
      joined_places(changed.even, bits, 0)
    }
  }
}

proof fn joined_places(a: u64, b: u64, parity: Int) {
  require 0 <= parity <= 1
  claim every place in 0..room {
    has_place(a | b, parity, place) == (has_place(a, parity, place) or has_place(b, parity, place))
  } by bits
}

proof fn ends_spreading(
  now: [Mask],
  changed: Places,
  next: Places,
  start: [Mask],
  from: Places,
  live: [Bool],
  sample: Grid,
) {
  require is_spreading(now, changed, next, start, from, live, sample)
  require next.even & ~rim.even == 0, next.odd & ~rim.odd == 0
  claim has_spread(
    :narrowed(changed.without(rim), changed.within(rim)),
    start,
    now,
    from,
    live,
    sample,
  )

  off_the_rim(next)
}
