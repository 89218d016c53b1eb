// Crosses off the choices that the plan rules out.
part of board

// Leaves each square of the area only the choices that the plan allows there, and spreads the
// changes. Returns false at a dead end, with just some of them made.
pub simd fn Board.impose<bytes>(
  edit self,
  allowed: Allowed,
  area: Area,
  unions: Unions<bytes>,
) -> Bool {
  proved require @is_ready(unions.sample) and @layout() == allowed.plan.layout()
  proved require @layout().has_area(area) and every square in 0..@masks.size {
    @layout().is_in(square, area) or is_subset(@choices()[square], allowed.at_square(square))
  }

  claim never panics
  claim if result { @is_ready(unions.sample) and allowed.admits(@choices()) }

  // Nothing is crossed off needlessly, and there's no false dead end.
  claim if result {
    loses_no_way(@choices(), (old self).choices(), allowed, unions.sample)
  } else {
    has_no_way((old self).choices(), allowed, unions.sample)
  }

  proof allowed.admits_anything(@choices())
  if allowed.plan.allows_anything() { return true }
  for y in area.top..area.bottom {
    // So far, only choices that no allowed board could have are gone.
    invariant @is_ready(unions.sample)
      and loses_no_way(@choices(), (old self).choices(), allowed, unions.sample)

    // Only the rows that are still to come may have a choice that the plan rules out.
    invariant every square in 0..@masks.size {
      (@layout().is_in(square, area) and @layout().row(square) >= y)
        or is_subset(@choices()[square], allowed.at_square(square))
    }

    for x in area.left..area.right {
      invariant every square in 0..@masks.size {
        (@layout().is_in(square, area)
            and (@layout().row(square) > y
              or (@layout().row(square) == y and @layout().column(square) >= x)))
          or is_subset(@choices()[square], allowed.at_square(square))
      }

      spec before = @choices()
      has_settled = @impose_at(allowed, x, y, unions)
      proof ways_last(@choices(), before, (old self).choices(), allowed, unions.sample)
      if not has_settled { return false }
    }
  }

  true
}

inline fn Board.impose_at<bytes>(
  edit self,
  allowed: Allowed,
  x: Size,
  y: Size,
  unions: Unions<bytes>,
) -> Bool {
  proved require @is_ready(unions.sample) and @layout() == allowed.plan.layout()
  proved require @layout().has_place(x, y)
  claim never panics
  claim if result {
    @is_ready(unions.sample) and is_narrowing(@choices(), (old self).choices())
  }

  claim if result {
    every square in 0..@masks.size {
      if @layout().column(square) == x and @layout().row(square) == y {
        is_subset(@choices()[square], allowed.at_square(square))
      }
    }
  }

  claim if result {
    loses_no_way(@choices(), (old self).choices(), allowed, unions.sample)
  } else {
    has_no_way((old self).choices(), allowed, unions.sample)
  }

  (here, mask) = (@square_at(x, y), allowed.at(x, y))
  proof @layout().places(x, y)
  proof @has_its_padding(unions.sample)
  prove mask == allowed.at_square(here)
  prove every square in 0..@masks.size {
    if @layout().column(square) == x and @layout().row(square) == y { square == here }
  }

  spec before = @choices()
  if @choices_at(here) & ~mask == 0 { return true }
  has_settled = @restrict(here, mask, unions)
  proof if has_settled { fitting.narrows_twice(@choices(), before, @full()) }
  has_settled
}
