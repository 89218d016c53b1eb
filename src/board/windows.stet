// Copies the squares around a change into the board's window, and copies back those that it
// changed.
part of board

fn window_offsets(stride: Size) -> [Int; places.capacity] {
  claim are_offsets(result, stride)

  var offsets = [0; places.capacity]
  for place in 0..offsets.size {
    (x, y) = (place % places.side, place / places.side)
    offsets[place] = (y - places.reach) * stride + x - places.reach
  }

  offsets
}

// Starts to fetch what settling this square will need, since a large board is far from the cache.
pub inline fn Board.prefetch_around(self, center: Square) {
  claim never panics

  stride = @width + 1
  for row in 0..places.side {
    start = center + (row - places.reach) * stride - places.reach
    @masks.prefetch(start)
    @masks.prefetch(start + places.side)
  }

  for row in 1..4 { @counts.prefetch(center + row * stride) }
}

// No change gets across the padding, so it doesn't matter what the window holds beyond it.
inline fn Board.copy_to_window(edit self, center: Square) {
  proved require @layout().has(center)
  claim never panics
  claim @view(center).shows(@window.choices(), @choices())

  stride = @width + 1
  for row in 0..places.side {
    invariant @view(center).shows_up_to(row * places.side, @window.choices(), @choices())

    proof @view(center).has_row(row)
    start = center + (row - places.reach) * stride - places.reach
    if 0 <= start <= @masks.size - window.row_room {
      place = row * places.side
      @window.masks[place..place + window.row_room].copy_from(
        @masks[start..start + window.row_room]
      )
    }
  }
}

// Copies these places back to the board for good.
inline fn Board.copy_from_window(edit self, center: Square, changed: Places) {
  spec view = (old self).view(center)
  proved require @layout().has(center) and are_live(changed, view.live())
  claim never panics
  claim @choices() == view.pasted((old self).choices(), @window.choices(), changed)

  var rest = changed
  while rest.pop() is some(place) {
    decreases (rest.even, rest.odd)
    invariant view.is_pasting(@choices(), rest, (old self).choices(), @window.choices(), changed)

    proof view.pastes(place, @offsets)
    @set(center + @offsets[place], @window.masks[place].mask())
  }
}

// Copies these places back to the board, and adds them to the trail, so that they can be undone.
inline fn Board.record_from_window(edit self, center: Square, changed: Places) {
  spec view = (old self).view(center)
  proved require @layout().has(center)
    and are_live(changed, view.live())
    and is_in_quilt(@trail, @layout())
  claim never panics
  claim @choices() == view.pasted((old self).choices(), @window.choices(), changed)
  claim @undone() == (old self).undone() and is_in_quilt(@trail, @layout())
  claim every square in 0..@masks.size {
    if view.is_at(square, changed) { is_queued(square, @trail, old @trail.size) }
  }

  var rest = changed
  while rest.pop() is some(place) {
    decreases (rest.even, rest.odd)
    invariant view.is_pasting(@choices(), rest, (old self).choices(), @window.choices(), changed)
    invariant @undone() == (old self).undone() and is_in_quilt(@trail, @layout())
    invariant @trail.size >= old @trail.size and every square in 0..@masks.size {
      if view.is_at(square, changed) and not view.is_at(square, rest) {
        is_queued(square, @trail, old @trail.size)
      }
    }

    proof view.pastes(place, @offsets)
    proof stays_queued(
      @trail,
      Change { square: view.square(place), before: @choices()[view.square(place)] },
      old @trail.size,
    )
    @record(center + @offsets[place], @window.masks[place].mask())
  }
}

// Returns where the area is in a window that's centered on this column and row.
inline fn in_window(area: Area, x: Size, y: Size) -> Part {
  (left, top) = (x - places.reach, y - places.reach)
  Part {
    left: area.left - left,
    top: area.top - top,
    right: area.right - left,
    bottom: area.bottom - top,
  }
}
