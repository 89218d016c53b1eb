// Unpicks a hole in the board, so that its squares can be settled again.
part of board

// Squares outside the hole are as they were, and none has lost a choice. Any stable narrowing of
// `most` that gives those squares no more than they had is within this board, so the hole has all
// of `most` that can fit there.
pub spec fn is_unpicked(
  after: [Mask],
  before: [Mask],
  layout: Layout,
  center: Int,
  radius: Int,
  most: [Mask],
  sample: Grid,
) -> Bool {
  is_narrowing(before, after)
    and (every square in 0..before.size {
      layout.is_near(square, center, radius) or after[square] == before[square]
    })
    and every other: [Mask] {
      if could_fill(other, before, layout, center, radius, most, sample) {
        is_narrowing(other, after)
      }
    }
}

spec fn could_fill(
  other: [Mask],
  before: [Mask],
  layout: Layout,
  center: Int,
  radius: Int,
  most: [Mask],
  sample: Grid,
) -> Bool {
  is_narrowing(other, most)
    and is_stable(other, layout.stride(), sample)
    and other.size == before.size
    and every square in 0..before.size {
      layout.is_near(square, center, radius) or is_subset(other[square], before[square])
    }
}

// Gives the squares within a radius every choice that the plan allows and that fits what's around
// them. The others don't change.
pub inline fn Board.unpick<bytes>(
  edit self,
  center: Square,
  radius: Size,
  allowed: Allowed,
  unions: Unions<bytes>,
) {
  spec before = (old self).choices()
  proved require @is_ready(unions.sample) and @layout().has(center) and radius < most_squares
  proved require @layout() == allowed.plan.layout() and allowed.admits(@choices())
  claim never panics
  claim @is_ready(unions.sample) and allowed.admits(@choices())
  claim is_unpicked(
    @choices(),
    before,
    @layout(),
    center,
    radius,
    allowed.applied_to(@full()),
    unions.sample,
  )

  if radius + 1 < places.reach {
    @reopen_in_window(center, radius, unions)
  } else {
    @reopen_in_place(center, radius, unions)
  }

  spec refilled = @choices()
  has_settled = @impose(allowed, @area_around(center, radius), unions)
  proof imposes_on_hole(
    @choices(),
    refilled,
    before,
    allowed,
    center,
    radius,
    @full(),
    unions.sample,
  )

  // The choices that the hole had before fitted together, so those at least are left.
  if not has_settled { panic("unpicking led to a dead end") }
}

// Gives a hole of any size every choice that fits, by spreading on the board itself.
inline fn Board.reopen_in_place<bytes>(
  edit self,
  center: Square,
  radius: Size,
  unions: Unions<bytes>,
) {
  proved require @is_ready(unions.sample) and @layout().has(center) and radius < most_squares
  claim never panics
  claim @is_ready(unions.sample)
  claim is_unpicked(
    @choices(),
    (old self).choices(),
    @layout(),
    center,
    radius,
    @full(),
    unions.sample,
  )

  spec view = @view(center)
  spec before = @choices()
  @refill(@area_around(center, radius), @every_patch)
  spec start = @choices()
  proof refills(start, before, view, radius, @every_patch, @every_patch, @inland, unions.sample)
  has_settled = @spread_from(@area_around(center, radius + 1), unions)
  if not has_settled { panic("unpicking led to a dead end") }
  proof unpicks(@choices(), start, before, view, radius, @every_patch, unions.sample)
}

// Gives a small hole every choice that fits, by spreading in the window, which is quicker. The hole
// and the squares next to it have to be inside the window's rim.
inline fn Board.reopen_in_window<bytes>(
  edit self,
  center: Square,
  radius: Size,
  unions: Unions<bytes>,
) {
  proved require @is_ready(unions.sample) and @layout().has(center) and radius + 1 < places.reach
  claim never panics
  claim @is_ready(unions.sample)
  claim is_unpicked(
    @choices(),
    (old self).choices(),
    @layout(),
    center,
    radius,
    @full(),
    unions.sample,
  )

  hole = @area_around(center, radius)
  rimmed = @area_around(center, radius + 1)
  spec view = @view(center)
  spec before = @choices()
  (x, y) = @place_of(center)
  refilled = Places.of(in_window(hole, x, y))
  var from = Places.of(in_window(rimmed, x, y)), choices = @every_patch
  prove view.holds_near(refilled, radius) and view.holds_near(from, radius + 1)
  spec around = from

  // The inland choices fit beside each other, so then only the hole's surroundings have to spread.
  if min(min(hole.left, @width - hole.right), min(hole.top, @height - hole.bottom))
      >= @inland.depth {
    (from, choices) = (from.without(refilled), @inland.choices)
  }

  @copy_to_window(center)
  spec copied = @window.choices()
  @window.refill(refilled, choices)
  spec filled = @window.choices()
  proof refills_in_window(
    refilled, around, from, choices, copied, filled, before, view, radius, @every_patch, @inland,
    unions.sample,
  )
  outcome = @window.spread(from, unions, proof_only(view.live()))
  proof unpicks_in_window(
    outcome,
    refilled,
    from,
    filled,
    @window.choices(),
    before,
    view,
    radius,
    @every_patch,
    unions.sample,
  )
  if outcome is :dead_end { panic("unpicking led to a dead end") }
  @copy_from_window(center, refilled)
}

// Returns the squares of the quilt that are at most `radius` rows and columns from this one.
pub fn Board.area_around(self, square: Square, radius: Size) -> Area {
  proved require @layout().has(square) and radius <= most_squares
  claim never panics
  claim @layout().has_area(result)
  claim every near in 0..@layout().size() {
    @layout().is_in(near, result) == @layout().is_near(near, square, radius)
  }

  (x, y) = @place_of(square)
  Area {
    left: max(x - radius, 0),
    top: max(y - radius, 0),
    right: min(x + radius + 1, @width),
    bottom: min(y + radius + 1, @height),
  }
}
