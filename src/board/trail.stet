// Spreads a change any distance across the board, by the trail of the squares that have shrunk.
part of board

// Has every square of the area narrow its neighbours. Returns false at a dead end.
fn Board.spread_from<bytes>(edit self, area: Area, unions: Unions<bytes>) -> Bool {
  proved require @trail.is_empty() and @layout().has_area(area) and @layout().is_padded(@choices())
  claim never panics
  claim @trail.is_empty()
  claim if result { is_narrowing(@choices(), (old self).choices()) }
  claim if result {
    every square in 0..@masks.size {
      if is_stable_at((old self).choices(), square, @width + 1, unions.sample)
          or @layout().is_in(square, area) {
        is_stable_at(@choices(), square, @width + 1, unions.sample)
      }
    }
  }

  claim every other: [Mask] {
    if is_narrowing(other, (old self).choices()) and is_stable(other, @width + 1, unions.sample) {
      result and is_narrowing(other, @choices())
    }
  }

  for y in area.top..area.bottom {
    invariant @trail.is_empty() and is_narrowing(@choices(), (old self).choices())
    invariant every square in 0..@masks.size {
      if is_stable_at((old self).choices(), square, @width + 1, unions.sample)
          or (@layout().is_in(square, area) and @layout().row(square) < y) {
        is_stable_at(@choices(), square, @width + 1, unions.sample)
      }
    }

    invariant every other: [Mask] {
      if is_narrowing(other, (old self).choices()) and is_stable(other, @width + 1, unions.sample) {
        is_narrowing(other, @choices())
      }
    }

    for x in area.left..area.right {
      invariant @trail.size == x - area.left and is_off_padding(@trail, @choices())
      invariant every at in 0..@trail.size {
        @trail[at].square == @layout().square_at(area.left + at, y)
      }

      proof @layout().places(x, y)
      square = @square_at(x, y)
      @trail.push(Change { square, before: @choices_at(square) })
    }

    prove every square in 0..@masks.size {
      if @layout().is_in(square, area) and @layout().row(square) == y {
        is_queued(square, @trail, 0)
      }
    } by {
      @layout().finds(square)
    }

    if not @spread(0, unions) { return false }
  }

  true
}

// Carries on with a change that has reached the window's rim.
simd fn Board.spread_past_window<bytes>(
  edit self,
  center: Square,
  inside: Places,
  on_rim: Places,
  unions: Unions<bytes>,
) -> Bool {
  spec pasted = (old self).view(center)
    .pasted((old self).choices(), (old self).window.choices(), inside.joined(on_rim))
  proved require @trail.is_empty() and @layout().has(center) and @layout().is_padded(pasted)
  proved require are_live(inside, @view(center).live()) and are_live(on_rim, @view(center).live())
  claim never panics
  claim @trail.is_empty()
  claim if not result { @choices() == (old self).choices() }
  claim if result { is_narrowing(@choices(), pasted) }
  claim if result {
    every square in 0..@masks.size {
      if is_stable_at(pasted, square, @width + 1, unions.sample)
          or @view(center).is_at(square, on_rim) {
        is_stable_at(@choices(), square, @width + 1, unions.sample)
      }
    }
  }

  claim every other: [Mask] {
    if is_narrowing(other, pasted) and is_stable(other, @width + 1, unions.sample) {
      result and is_narrowing(other, @choices())
    }
  }

  @record_from_window(center, inside)
  done = @trail.size
  @record_from_window(center, on_rim)
  prove @choices() == pasted and is_off_padding(@trail, @choices())
  @spread(done, unions)
}

// Spreads the changes on the trail until nothing shrinks, or undoes them all at a dead end. Those
// before `from` have been spread already.
simd fn Board.spread<bytes>(edit self, from: Size, unions: Unions<bytes>) -> Bool {
  proved require @layout().is_padded(@choices()) and is_off_padding(@trail, @choices())
  claim never panics
  claim @trail.is_empty()
  claim if not result { @choices() == (old self).undone() }
  claim if result { is_narrowing(@choices(), (old self).choices()) }
  claim if result {
    every square in 0..@masks.size {
      if is_stable_at((old self).choices(), square, old @width + 1, unions.sample)
          or is_queued(square, old @trail, from) {
        is_stable_at(@choices(), square, old @width + 1, unions.sample)
      }
    }
  }

  claim every other: [Mask] {
    if is_off_padding(old @trail, (old self).choices())
        and is_narrowing(other, (old self).choices())
        and is_stable(other, old @width + 1, unions.sample) {
      result and is_narrowing(other, @choices())
    }
  }

  var done = from
  while done < @trail.size {
    decreases @work_left() - done
    invariant is_narrowing(@choices(), (old self).choices())
    invariant every square in 0..@masks.size {
      if is_stable_at((old self).choices(), square, @width + 1, unions.sample)
          or is_queued(square, old @trail, from) {
        is_stable_at(@choices(), square, @width + 1, unions.sample)
          or is_queued(square, @trail, done)
      }
    }

    invariant if is_off_padding(old @trail, (old self).choices()) {
      is_off_padding(@trail, @choices())
    }

    // Nothing has been crossed off needlessly.
    invariant every other: [Mask] {
      if is_off_padding(old @trail, (old self).choices())
          and is_narrowing(other, (old self).choices())
          and is_stable(other, @width + 1, unions.sample) {
        is_narrowing(other, @choices())
      }
    }

    // The trail leads back to the old choices, so a dead end can be undone.
    invariant @undone() == (old self).undone()

    proof @layout().finds(@trail[done].square)
    if not @narrow_neighbours(@trail[done].square, unions) {
      @undo()
      return false
    }

    done += 1
  }

  @trail.clear()
  true
}

// Leaves each neighbour only the choices that fit beside this square. Returns false at a dead end.
inline fn Board.narrow_neighbours<bytes>(edit self, square: Square, unions: Unions<bytes>) -> Bool {
  proved require @width + 1 <= square < @masks.size - (@width + 1)
  claim never panics
  claim @follows(old self)
  claim @undone() == (old self).undone()
  claim @work_left() <= (old self).work_left()
  claim if result {
    every side: Side {
      next = neighbour(square, side, @width + 1)
      0 <= next < @masks.size
        and fits((old self).choices()[square], side, @choices()[next], unions.sample)
    }
  }

  claim every other: [Mask] {
    if (old self).choices()[square] != 0
        and is_narrowing(other, (old self).choices())
        and is_stable_at(other, square, @width + 1, unions.sample) {
      result and is_narrowing(other, @choices())
    }
  }

  stride = @width + 1
  Around { right, below, left, above } = unions.around(@masks[square])
  spec here = @choices()[square]
  proof fitting.what_fits(here, :right, right, unions.sample)
  proof fitting.what_fits(here, :below, below, unions.sample)
  proof fitting.what_fits(here, :left, left, unions.sample)
  proof fitting.what_fits(here, :above, above, unions.sample)
  spec start = @choices()

  // Any other way of crossing off leaves each neighbour within its lookup too.
  prove every other: [Mask] {
    if here != 0
        and is_narrowing(other, start)
        and is_stable_at(other, square, stride, unions.sample) {
      (if square + 1 < start.size { is_subset(other[square + 1], right) } else { true })
        and (if square + stride < start.size {
          is_subset(other[square + stride], below)
        } else {
          true
        })
        and (if square >= 1 { is_subset(other[square - 1], left) } else { true })
        and (if square >= stride { is_subset(other[square - stride], above) } else { true })
    }
  }

  if not @shrink(square + 1, right) { return false }
  spec first = @choices()

  if not @shrink(square + stride, below) { return false }
  spec second = @choices()

  if not @shrink(square - 1, left) { return false }
  spec third = @choices()

  if not @shrink(square - stride, above) { return false }

  // A neighbour that fitted after its own turn has only shrunk since, so it still fits.
  prove is_narrowing(@choices(), third) and is_narrowing(@choices(), second)
  prove is_narrowing(@choices(), first) and is_narrowing(@choices(), start)
  prove fits(here, :right, @choices()[square + 1], unions.sample)
  true
}

// Returns false, and changes nothing, if the square would lose its last choice.
inline fn Board.shrink(edit self, square: Square, mask: Mask) -> Bool {
  proved require square < @masks.size
  claim never panics
  claim @follows(old self)
  claim @undone() == (old self).undone()
  claim @work_left() <= (old self).work_left()
  claim square < @masks.size
  claim if result { is_subset(@choices()[square], mask) }
  claim every other: [Mask] {
    if is_narrowing(other, (old self).choices()) and is_subset(other[square], mask) {
      result and is_narrowing(other, @choices())
    }
  }

  before = @choices_at(square)
  after = before & mask
  if after == 0 { return before == 0 }

  // Whether it shrinks is hard to predict, so it's always recorded, and dropped if it didn't.
  @record(square, after)
  @trail.truncate(@trail.size - Int(after == before))
  true
}

inline fn Board.record<bytes>(edit self, square: Square, mask: Mask) {
  proved require can_hold<bytes>(mask)
  claim square < @masks.size and @choices() == (old self).choices().with_item_at(square, mask)
  claim @trail == old @trail + [Change { square, before: (old self).choices()[square] }]
  claim @undone() == (old self).undone()

  @trail.push(Change { square, before: @choices_at(square) })
  proof undoes_last(@choices(), old @trail, square, mask)
  @set(square, mask)
}

fn Board.undo(edit self) {
  claim never panics
  claim @trail.is_empty() and @choices() == (old self).undone()

  while @trail.pop() is some(change) {
    invariant @undone() == (old self).undone()

    @set(change.square, change.before)
  }
}
