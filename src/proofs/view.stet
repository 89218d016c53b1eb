// How a window stands for a part of the board.
part of board

// A window that's centered on this square.
spec data View { layout: Layout, center: Int }

spec fn Board.view(self, center: Int) -> View { View { layout: @layout(), center } }

spec fn View.x(self, place: Int) -> Int {
  @layout.column(@center) + place % places.side - places.reach
}

spec fn View.y(self, place: Int) -> Int {
  @layout.row(@center) + place / places.side - places.reach
}

// For each place, whether it has a square of the quilt.
spec fn View.live(self) -> [Bool] {
  opaque

  claim result.size == window.room
  claim every place in 0..window.room {
    result[place] == (place < places.count and @layout.has_place(@x(place), @y(place)))
  }

  range_list(0, window.room)
    .map(place => place < places.count and @layout.has_place(@x(place), @y(place)))
}

spec fn offset(place: Int, stride: Int) -> Int {
  opaque
  (place / places.side - places.reach) * stride + place % places.side - places.reach
}

spec fn are_offsets(offsets: [Int], stride: Int) -> Bool {
  opaque
  offsets.size == places.capacity
    and every place in 0..places.capacity { offsets[place] == offset(place, stride) }
}

spec fn View.square(self, place: Int) -> Int { @center + offset(place, @layout.stride()) }

// Whether the square is in the window. Only then does it have a place there.
spec fn View.covers(self, square: Int) -> Bool { @layout.is_near(square, @center, places.reach) }

spec fn View.place(self, square: Int) -> Int {
  (@layout.row(square) - @layout.row(@center) + places.reach) * places.side
    + (@layout.column(square) - @layout.column(@center) + places.reach)
}

// Whether the square is at one of these places.
spec fn View.is_at(self, square: Int, some_places: Places) -> Bool {
  @covers(square) and some_places.has(@place(square))
}

// Whether the place has a square of the quilt, or of the padding that's next to it.
spec fn View.matters(self, place: Int) -> Bool {
  0 <= place < places.count
    and -1 <= @x(place) <= @layout.width
    and -1 <= @y(place) <= @layout.height
}

spec fn View.shows(self, copied: [Mask], choices: [Mask]) -> Bool {
  opaque
  copied.size == window.room and @shows_up_to(places.count, copied, choices)
}

spec fn View.shows_up_to(self, end: Int, copied: [Mask], choices: [Mask]) -> Bool {
  every place in 0..end {
    if @matters(place) {
      place < copied.size
        and 0 <= @square(place) < choices.size
        and copied[place] == choices[@square(place)]
    }
  }
}

// The board's choices, with the window's at these places.
spec fn View.pasted(self, choices: [Mask], copied: [Mask], changed: Places) -> [Mask] {
  opaque

  require copied.size == window.room
  claim result.size == choices.size
  claim every square in 0..choices.size {
    result[square] == if @is_at(square, changed) { copied[@place(square)] } else { choices[square] }
  }

  range_list(0, choices.size).map(square => {
    if @is_at(square, changed) { copied[@place(square)] } else { choices[square] }
  })
}

// Live places and the squares that are covered stand for each other, one to one.
proof fn View.from_place(self, place: Int) {
  require @layout.has(@center), @matters(place)

  spec square = @square(place)
  claim 0 <= square < @layout.size()
  claim @layout.has(square) == @live()[place]
  claim if @live()[place] { @covers(square) and @place(square) == place }

  @layout.places(@x(place), @y(place))
}

proof fn View.from_square(self, square: Int) {
  require @layout.has(@center), @covers(square)

  spec place = @place(square)
  claim @matters(place) and @live()[place] and @square(place) == square
  claim @x(place) == @layout.column(square) and @y(place) == @layout.row(square)
}

// Inside the rim, neighbours in the window are neighbours on the board.
proof fn View.steps(self, place: Int, side: Side) {
  require is_inner(place), @live()[place]

  spec next = neighbour(place, side, places.side)
  claim @matters(next) and @square(next) == neighbour(@square(place), side, @layout.stride())
}

// A row of the window is a run of the list, and the margin leaves room for each one that matters.
proof fn View.has_row(self, row: Int) {
  require @layout.has(@center), 0 <= row < places.side

  spec start = @center + (row - places.reach) * @layout.stride() - places.reach
  claim every place in row * places.side..(row + 1) * places.side {
    if @matters(place) {
      0 <= start <= @layout.size() - window.row_room
        and @square(place) == start + place - row * places.side
    }
  }
}

// The padding confines a change to the live places.
proof fn View.is_fenced(self, copied: [Mask], choices: [Mask]) {
  require @layout.has(@center), @layout.is_padded(choices), @shows(copied, choices)
  claim is_fenced(copied, @live())

  prove every place in 0..window.room {
    if @matters(place) { (copied[place] != 0) == @live()[place] }
  } by {
    if @matters(place) { @from_place(place) }
  }
}

// A change to a square and to its place leaves the window showing the board.
proof fn View.shows_pasted(self, before: [Mask], after: [Mask], changed: Places, choices: [Mask]) {
  require @layout.has(@center), @shows(before, choices), choices.size == @layout.size()
  require are_live(changed, @live()), after.size == window.room, before.size == window.room
  require every place in 0..window.room { changed.has(place) or after[place] == before[place] }
  claim @shows(after, @pasted(choices, after, changed))

  prove every place in 0..places.count {
    if @matters(place) {
      0 <= @square(place) < choices.size
        and after[place] == @pasted(choices, after, changed)[@square(place)]
    }
  } by {
    if @matters(place) { @from_place(place) }
  }
}

// A live place inside the rim is stable just when its square is.
proof fn View.is_as_stable(self, place: Int, copied: [Mask], choices: [Mask], sample: Grid) {
  require @shows(copied, choices), is_inner(place), @live()[place]
  claim is_stable_at(copied, place, places.side, sample)
    == is_stable_at(choices, @square(place), @layout.stride(), sample)

  prove every side: Side {
    next = neighbour(@square(place), side, @layout.stride())
    0 <= next < choices.size and choices[next] == copied[neighbour(place, side, places.side)]
  } by {
    @steps(place, side)
  }
}

// A window onto `other`, with `copied` left in the places that aren't live.
spec fn View.onto(self, other: [Mask], copied: [Mask]) -> [Mask] {
  opaque

  require copied.size == window.room
  claim result.size == window.room
  claim every place in 0..window.room {
    result[place]
      == if @live()[place] and 0 <= @square(place) < other.size {
        other[@square(place)]
      } else {
        copied[place]
      }
  }

  range_list(0, window.room).map(place => {
    if @live()[place] and 0 <= @square(place) < other.size {
      other[@square(place)]
    } else {
      copied[place]
    }
  })
}

// Any way for crossing off to end on the board is a way for it to end in the window.
proof fn View.shows_other(self, other: [Mask], copied: [Mask], choices: [Mask], sample: Grid) {
  require @layout.has(@center),
    @layout.is_padded(choices),
    @shows(copied, choices),
    copied.size == window.room
  require is_narrowing(other, choices), is_stable(other, @layout.stride(), sample)

  spec seen = @onto(other, copied)
  claim @shows(seen, other)
    and is_narrowing(seen, copied)
    and is_stable_inside(seen, @live(), sample)

  prove every place in 0..places.count {
    if @matters(place) {
      0 <= @square(place) < other.size and seen[place] == other[@square(place)]
    }
  } by {
    if @matters(place) { @from_place(place) }
  }

  prove every place in 0..window.room {
    if @live()[place] and is_inner(place) { is_stable_at(seen, place, places.side, sample) }
  } by {
    if @live()[place] and is_inner(place) { @is_as_stable(place, seen, other, sample) }
  }
}

// A dead end in the window is a dead end on the board.
proof fn View.meets_dead_end(
  self,
  before: [Mask],
  after: [Mask],
  from: Places,
  choices: [Mask],
  sample: Grid,
) {
  require @layout.has(@center),
    @layout.is_padded(choices),
    @shows(before, choices),
    before.size == window.room
  require has_spread(:dead_end, before, after, from, @live(), sample)
  claim every other: [Mask] {
    not (is_narrowing(other, choices) and is_stable(other, @layout.stride(), sample))
  } by {
    if is_narrowing(other, choices) and is_stable(other, @layout.stride(), sample) {
      @shows_other(other, before, choices, sample)
    }
  }
}

// Spreading in the window is spreading on the board, but for the squares on the rim.
proof fn View.spreads(
  self,
  inside: Places,
  on_rim: Places,
  before: [Mask],
  after: [Mask],
  from: Places,
  choices: [Mask],
  sample: Grid,
) {
  require @layout.has(@center),
    @layout.is_padded(choices),
    @shows(before, choices),
    before.size == window.room,
    after.size == window.room
  require has_spread(:narrowed(inside, on_rim), before, after, from, @live(), sample)

  spec spread = @pasted(choices, after, inside.joined(on_rim))
  claim are_live(inside, @live()) and are_live(on_rim, @live())
  claim every place in 0..places.capacity {
    if from.has(place) { inside.has(place) or on_rim.has(place) }
  }

  claim @shows(after, spread) and is_narrowing(spread, choices)
  claim every square in 0..choices.size {
    if is_stable_at(choices, square, @layout.stride(), sample) or @is_at(square, from) {
      is_stable_at(spread, square, @layout.stride(), sample)
        or (@is_at(square, on_rim) and not is_inner(@place(square)))
    }
  }

  claim every other: [Mask] {
    if is_narrowing(other, choices) and is_stable(other, @layout.stride(), sample) {
      is_narrowing(other, spread)
    }
  }

  @shows_pasted(before, after, inside.joined(on_rim), choices)
  @narrows(after, before, spread, choices)
  fitting.stays_stable(spread, choices, @layout.stride(), sample)
  prove every square in 0..choices.size {
    if @is_at(square, inside) { is_stable_at(spread, square, @layout.stride(), sample) }
  } by {
    if @is_at(square, inside) {
      @from_square(square)
      @is_as_stable(@place(square), after, spread, sample)
    }
  }

  prove every other: [Mask] {
    if is_narrowing(other, choices) and is_stable(other, @layout.stride(), sample) {
      is_narrowing(other, spread)
    }
  } by {
    if is_narrowing(other, choices) and is_stable(other, @layout.stride(), sample) {
      @shows_other(other, before, choices, sample)
    }
  }
}

// A board narrows another if it does so both in the window and outside it.
proof fn View.narrows(self, fewer_copied: [Mask], copied: [Mask], fewer: [Mask], choices: [Mask]) {
  require @layout.has(@center), @shows(fewer_copied, fewer), @shows(copied, choices)
  require is_narrowing(fewer_copied, copied), fewer.size == choices.size
  require every square in 0..choices.size {
    @covers(square)
      or (is_subset(fewer[square], choices[square])
        and (fewer[square] == 0) == (choices[square] == 0))
  }

  claim is_narrowing(fewer, choices)

  prove every square in 0..choices.size {
    is_subset(fewer[square], choices[square]) and (fewer[square] == 0) == (choices[square] == 0)
  } by {
    if @covers(square) { @from_square(square) }
  }
}

// The changed places have been pasted, but for the `rest`.
spec fn View.is_pasting(
  self,
  now: [Mask],
  rest: Places,
  choices: [Mask],
  copied: [Mask],
  changed: Places,
) -> Bool {
  now.size == choices.size
    and copied.size == window.room
    and (every place in 0..places.capacity {
      if rest.has(place) { changed.has(place) }
    })
    and every square in 0..now.size {
      now[square]
        == if @is_at(square, changed) and not @is_at(square, rest) {
          copied[@place(square)]
        } else {
          choices[square]
        }
    }
}

// A live place's offset leads to its square, and no other square has that place.
proof fn View.pastes(self, place: Int, offsets: [Int]) {
  require @layout.has(@center),
    0 <= place < places.capacity,
    @live()[place],
    are_offsets(offsets, @layout.stride())
  claim offsets.size == places.capacity and @center + offsets[place] == @square(place)
  claim 0 <= @square(place) < @layout.size() and @layout.has(@square(place))
  claim every square in 0..@layout.size() {
    (@covers(square) and @place(square) == place) == (square == @square(place))
  }

  @from_place(place)
}

// Narrowing the window's center is narrowing its square on the board, but for the squares on the
// rim.
proof fn View.narrows_center(
  self,
  outcome: Outcome,
  fewer: Mask,
  copied: [Mask],
  after: [Mask],
  choices: [Mask],
  sample: Grid,
) {
  require @layout.has(@center),
    @layout.is_padded(choices),
    @shows(copied, choices),
    0 <= @center < choices.size
  require fewer != 0, copied.size == window.room, after.size == window.room
  require has_spread(
    outcome,
    copied.with_item_at(window.center, fewer),
    after,
    window.only_center(),
    @live(),
    sample,
  )

  spec start = choices.with_item_at(@center, fewer)
  claim every other: [Mask] {
    if is_narrowing(other, start) and is_stable(other, @layout.stride(), sample) {
      outcome is :narrowed(inside, on_rim)
        and is_narrowing(other, @pasted(choices, after, inside.joined(on_rim)))
    }
  }

  claim if outcome is :narrowed(inside, on_rim) {
    spread = @pasted(choices, after, inside.joined(on_rim))
    are_live(inside, @live())
      and are_live(on_rim, @live())
      and is_narrowing(spread, start)
      and @layout.is_padded(spread)
      and every square in 0..choices.size {
        if square == @center or is_stable_at(start, square, @layout.stride(), sample) {
          is_stable_at(spread, square, @layout.stride(), sample) or @is_at(square, on_rim)
        }
      }
  }

  before = copied.with_item_at(window.center, fewer)
  prove every square in 0..choices.size {
    @is_at(square, window.only_center()) == (square == @center)
  }

  if outcome is :narrowed(inside, on_rim) {
    @spreads(inside, on_rim, before, after, window.only_center(), start, sample)
    prove @pasted(choices, after, inside.joined(on_rim))
      == @pasted(start, after, inside.joined(on_rim))
  } else {
    @meets_dead_end(before, after, window.only_center(), start, sample)
  }
}

// Once the squares on the rim have spread too, the whole restriction is done.
proof fn restricts(
  after: [Mask],
  pasted: [Mask],
  start: [Mask],
  before: [Mask],
  view: View,
  on_rim: Places,
  mask: Mask,
  sample: Grid,
) {
  spec stride = view.layout.stride()

  require 0 <= view.center < before.size, before[view.center] & mask != 0
  require start == before.with_item_at(view.center, before[view.center] & mask)
  require is_narrowing(pasted, start), is_narrowing(after, pasted)
  require every square in 0..before.size {
    if square == view.center or is_stable_at(start, square, stride, sample) {
      is_stable_at(pasted, square, stride, sample) or view.is_at(square, on_rim)
    }
  }

  require every square in 0..before.size {
    if is_stable_at(pasted, square, stride, sample) or view.is_at(square, on_rim) {
      is_stable_at(after, square, stride, sample)
    }
  }

  claim is_narrowing(after, before) and is_subset(after[view.center], mask)
  claim if is_stable(before, stride, sample) { is_stable(after, stride, sample) }

  starts_restriction(before, view.center, mask, stride, sample)
  fitting.narrows_twice(after, pasted, start)
}
