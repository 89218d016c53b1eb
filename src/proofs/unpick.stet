// Why unpicking leaves a stable board, and changes nothing outside its hole.
//
// The old board is one way for crossing off to end after the hole is refilled. So there's no dead
// end, and none of the old choices is lost.
part of board

spec fn is_inland_hole(view: View, radius: Int, depth: Size) -> Bool {
  every square in 0..view.layout.size() {
    if view.layout.is_near(square, view.center, radius) { view.layout.is_inland(square, depth) }
  }
}

// The hole has been refilled with at least all that could fit there, and nothing else has changed.
spec fn is_refilled(
  start: [Mask],
  before: [Mask],
  view: View,
  radius: Int,
  every_patch: Mask,
  sample: Grid,
) -> Bool {
  spec full = view.layout.filled(every_patch)
  before.size <= most_squares
    and is_stable(before, view.layout.stride(), sample)
    and is_narrowing(before, start)
    and is_narrowing(start, full)
    and view.layout.is_padded(start)
    and (every square in 0..before.size {
      view.layout.is_near(square, view.center, radius) or start[square] == before[square]
    })
    and every other: [Mask] {
      if could_fill(other, before, view.layout, view.center, radius, full, sample) {
        is_narrowing(other, start)
      }
    }
}

proof fn refills(
  start: [Mask],
  before: [Mask],
  view: View,
  radius: Int,
  choices: Mask,
  every_patch: Mask,
  inland: Inland,
  sample: Grid,
) {
  spec layout = view.layout
  spec is_inland_fill = choices == inland.choices and is_inland_hole(view, radius, inland.depth)

  require every_patch != 0,
    inland.is_right(every_patch, layout, sample),
    before.size <= most_squares
  require is_narrowing(before, layout.filled(every_patch)),
    is_stable(before, layout.stride(), sample)
  require choices == every_patch or is_inland_fill
  require start.size == before.size,
    every square in 0..start.size {
      start[square]
        == if layout.is_near(square, view.center, radius) { choices } else { before[square] }
    }

  claim is_refilled(start, before, view, radius, every_patch, sample)

  // Only the hole and its surroundings have to spread, and an inland hole doesn't.
  claim every square in 0..start.size {
    if not layout.is_near(square, view.center, radius + 1)
        or (is_inland_fill and layout.is_near(square, view.center, radius)) {
      is_stable_at(start, square, layout.stride(), sample)
    }
  } by {
    if layout.has(square)
        and (not layout.is_near(square, view.center, radius + 1)
          or (is_inland_fill and layout.is_near(square, view.center, radius))) {
      prove every side: Side {
        next = neighbour(square, side, layout.stride())
        if 0 <= next < start.size { fits(start[square], side, start[next], sample) }
      } by {
        layout.steps(square, side)
        next = neighbour(square, side, layout.stride())
        prove fits(before[square], side, before[next], sample)
          and is_subset(before[square], start[square])
      }
    }
  }

  prove every other: [Mask] {
    if could_fill(other, before, layout, view.center, radius, layout.filled(every_patch), sample) {
      is_narrowing(other, start)
    }
  } by {
    if could_fill(other, before, layout, view.center, radius, layout.filled(every_patch), sample) {
      prove every square in 0..start.size { (other[square] == 0) == (start[square] == 0) } by {
        fitting.subset_is_smaller(other[square], start[square])
      }
    }
  }
}

proof fn unpicks(
  after: [Mask],
  start: [Mask],
  before: [Mask],
  view: View,
  radius: Int,
  every_patch: Mask,
  sample: Grid,
) {
  require is_refilled(start, before, view, radius, every_patch, sample), is_narrowing(after, start)
  require every other: [Mask] {
    if is_narrowing(other, start) and is_stable(other, view.layout.stride(), sample) {
      is_narrowing(other, after)
    }
  }

  claim is_narrowing(after, view.layout.filled(every_patch))
  claim is_unpicked(
    after,
    before,
    view.layout,
    view.center,
    radius,
    view.layout.filled(every_patch),
    sample,
  )

  fitting.narrows_twice(before, after, start)
}

// These are the live places within a radius of the center.
spec fn View.holds_near(self, near: Places, radius: Int) -> Bool {
  every place in 0..places.capacity {
    near.has(place)
      == (@live()[place]
        and -radius <= place % places.side - places.reach <= radius
        and -radius <= place / places.side - places.reach <= radius)
  }
}

// A hole has been refilled in the window, and only `from` has to spread.
spec fn is_refilled_in_window(
  hole: Places,
  from: Places,
  filled: [Mask],
  before: [Mask],
  view: View,
  radius: Int,
  every_patch: Mask,
  sample: Grid,
) -> Bool {
  opaque

  require filled.size == window.room

  start = view.pasted(before, filled, hole)
  is_refilled(start, before, view, radius, every_patch, sample)
    and view.shows(filled, start)
    and every square in 0..before.size {
      view.is_at(square, hole) == view.layout.is_near(square, view.center, radius)
        and (view.is_at(square, from) or is_stable_at(start, square, view.layout.stride(), sample))
        and (not (view.is_at(square, from) or view.is_at(square, hole))
          or is_inner(view.place(square)))
    }
}

proof fn refills_in_window(
  hole: Places,
  rimmed: Places,
  from: Places,
  choices: Mask,
  copied: [Mask],
  filled: [Mask],
  before: [Mask],
  view: View,
  radius: Int,
  every_patch: Mask,
  inland: Inland,
  sample: Grid,
) {
  spec layout = view.layout

  require every_patch != 0,
    inland.is_right(every_patch, layout, sample),
    before.size <= most_squares
  require is_narrowing(before, layout.filled(every_patch)),
    is_stable(before, layout.stride(), sample)
  require layout.has(view.center),
    view.shows(copied, before),
    copied.size == window.room,
    filled.size == window.room
  require 0 <= radius < places.reach - 1,
    view.holds_near(hole, radius),
    view.holds_near(rimmed, radius + 1)
  require every place in 0..window.room {
    filled[place] == if hole.has(place) { choices } else { copied[place] }
  }

  require (choices == every_patch and from == rimmed)
    or (choices == inland.choices
      and from == rimmed.without(hole)
      and is_inland_hole(view, radius, inland.depth))

  claim is_fenced(filled, view.live())
    and are_live(hole, view.live())
    and are_live(from, view.live())
  claim is_refilled_in_window(hole, from, filled, before, view, radius, every_patch, sample)

  start = view.pasted(before, filled, hole)
  view.is_near_in_window(hole, radius)
  refills(start, before, view, radius, choices, every_patch, inland, sample)
  view.shows_pasted(copied, filled, hole, before)
  view.is_fenced(filled, start)
}

proof fn View.is_near_in_window(self, near: Places, radius: Int) {
  require @layout.has(@center), radius < places.reach, @holds_near(near, radius)
  claim every square in 0..@layout.size() {
    @is_at(square, near) == @layout.is_near(square, @center, radius)
      and (not @is_at(square, near) or is_inner(@place(square)))
  } by {
    if @covers(square) { @from_square(square) }
  }
}

proof fn unpicks_in_window(
  outcome: Outcome,
  hole: Places,
  from: Places,
  filled: [Mask],
  spread: [Mask],
  before: [Mask],
  view: View,
  radius: Int,
  every_patch: Mask,
  sample: Grid,
) {
  require view.layout.has(view.center), filled.size == window.room, spread.size == window.room
  require is_refilled_in_window(hole, from, filled, before, view, radius, every_patch, sample)
  require has_spread(outcome, filled, spread, from, view.live(), sample)

  spec after = view.pasted(before, spread, hole)
  claim outcome is not :dead_end
  claim is_narrowing(after, view.layout.filled(every_patch))
    and is_stable(after, view.layout.stride(), sample)
  claim is_unpicked(
    after,
    before,
    view.layout,
    view.center,
    radius,
    view.layout.filled(every_patch),
    sample,
  )

  start = view.pasted(before, filled, hole)
  if outcome is :narrowed(inside, on_rim) {
    whole = view.pasted(start, spread, inside.joined(on_rim))
    view.spreads(inside, on_rim, filled, spread, from, start, sample)
    unpicks(whole, start, before, view, radius, every_patch, sample)

    // Only the hole has changed, so only it has to be copied back.
    unfold view.shows(spread, whole)
    prove every square in 0..before.size { after[square] == whole[square] }

    prove after == whole
    fitting.stays_stable(whole, start, view.layout.stride(), sample)
  } else {
    view.meets_dead_end(filled, spread, from, start, sample)
  }
}
