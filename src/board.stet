// A quilt in the making: the choices that each square has left, and how a change spreads.
part proofs/board, proofs/impose, proofs/unpick, proofs/view

import ./allowed { Allowed }
import ./fitting { fits, is_narrowing, is_stable, is_stable_at, is_subset, neighbour, weight }
import ./grid { Grid, Side }
import ./inland { Inland, no_room_inland, only_frame_spreads }
import ./layout { Area, Layout, margin }
import ./packed { Packed, can_hold }
import ./patch { Mask, Patch }
import ./places { Part, Places }
import ./plan { Plan }
import ./unions { Around, Unions, is_around, may_lie }
import ./window { Outcome, Window, are_live, has_spread, is_fenced, is_inner, is_stable_inside }

// A square's place in the board's list. Squares are in reading order, with gaps between the rows.
pub type Square = Size

// A square that has shrunk, and the choices that it had until then.
data Change { square: Square, before: Mask }

// It's padded with squares that have no choices, above, below and between the rows. They have
// nothing to lose, so a change stops at them, and the hot loop needs no test for the quilt's edges.
pub type Board<bytes> {
  pub readonly width: Size,
  pub readonly height: Size,
  masks: List<Packed<bytes>>,
  pub readonly counts: List<u8>,  // how many choices each square has
  every_patch: Mask,              // all that are in the sample
  inland: Inland,
  // The changes that are being spread. It's both the queue of work and the log for undoing it.
  trail: List<Change>,
  window: Window<bytes>,
  offsets: [Int; 128],  // from the center of a window to each of its places
}
  claim @masks.size == Layout { width: @width, height: @height }.size()
  claim are_offsets(@offsets, @width + 1)
  claim is_counted(@counts, packed.unpacked(@masks))
  // No mask that's put on the board is cut short.
  claim can_hold<bytes>(@every_patch) and can_hold<bytes>(@inland.choices)
  claim every change in @trail {
    can_hold<bytes>(change.before) and change.square < @masks.size
  }

// The board is between changes, each square has some of the sample's patches, and checking them one
// by one would find nothing to cross off.
pub spec fn Board.is_ready(self, sample: Grid) -> Bool {
  @trail.is_empty()
    and @is_for(sample)
    and is_narrowing(@choices(), @full())
    and is_stable(@choices(), @width + 1, sample)
}

// What the board worked out when it was opened is right for this sample.
spec fn Board.is_for(self, sample: Grid) -> Bool {
  @every_patch == sample.patches_used()
    and @every_patch != 0
    and @inland.is_right(@every_patch, @layout(), sample)
}

// The choices before any were crossed off.
pub spec fn Board.full(self) -> [Mask] { @layout().filled(@every_patch) }

pub spec fn is_counted(counts: [u8], choices: [Mask]) -> Bool {
  counts.size == choices.size
    and every square in 0..choices.size { counts[square] == choices[square].count_ones() }
}

// Returns a board on which each square has every patch of the sample that can fit there, or none if
// that leaves a square with nothing.
pub fn Board.open<bytes>(width: Size, height: Size, unions: Unions<bytes>) -> Board<bytes>? {
  spec layout = Layout { width, height }
  proved require (width + 1) * (height + 2) <= 1 << 48
  claim never panics
  claim layout.size() <= 1 << 48
  claim if result is some(board) { board.layout() == layout and board.is_ready(unions.sample) }

  // Whatever crossing off could end with is on the board. So if there's no board, it can't end
  // well.
  claim every other: [Mask] {
    if is_narrowing(other, layout.filled(unions.sample.patches_used()))
        and is_stable(other, width + 1, unions.sample) {
      result is some(board) and is_narrowing(other, board.choices())
    }
  }

  stride = width + 1
  size = stride * (height + 2) + 2 * margin
  every_patch = unions.sample.patches_used()
  proof can_hold_patches<bytes>(every_patch, unions)
  prove has_bit(every_patch, unions.sample.patches[0])
  var board = Board {
    width,
    height,
    masks: List.filled(size, Packed.of<bytes>(0)),
    counts: List.filled(size, u8(0)),
    every_patch,
    inland: Inland.of(every_patch, unions, proof_only(layout)),
    trail: [],
    window: Window.new<bytes>(),
    offsets: window_offsets(stride),
  }

  if board.lay_out(unions) { board } else { none }
}

// Does the same, but leaves no choice that the plan rules out.
pub fn Board.as_allowed<bytes>(allowed: Allowed, unions: Unions<bytes>) -> Board<bytes>? {
  claim never panics
  claim (result is none) == has_no_board(allowed, unions.sample)
  claim if result is some(board) {
    board.layout() == allowed.plan.layout()
      and board.is_ready(unions.sample)
      and allowed.admits(board.choices())
      and is_board_for(board.choices(), allowed, unions.sample)
  }

  Plan { width, height, .. } = allowed.plan
  var board = try Board.open(width, height, unions)
  whole = Area { left: 0, top: 0, right: width, bottom: height }
  if board.impose(allowed, whole, unions) { board } else { none }
}

fn window_offsets(stride: Size) -> [Int; 128] {
  claim are_offsets(result, stride)

  var offsets = [0; 128]
  for place in 0..offsets.size {
    (x, y) = (place % places.side, place / places.side)
    offsets[place] = (y - places.reach) * stride + x - places.reach
  }

  offsets
}

// Away from the edges every square is left with the same choices, so only a frame has to spread.
fn Board.lay_out<bytes>(edit self, unions: Unions<bytes>) -> Bool {
  proved require @trail.is_empty() and @is_for(unions.sample)
  proved require every square in 0..@masks.size { @choices()[square] == 0 }
  claim never panics
  claim if result { @is_ready(unions.sample) }
  claim every other: [Mask] {
    if is_narrowing(other, @full()) and is_stable(other, @width + 1, unions.sample) {
      result and is_narrowing(other, @choices())
    }
  }

  whole = Area { left: 0, top: 0, right: @width, bottom: @height }
  @refill(whole, @every_patch)
  prove @choices() == @full()
  Inland { choices: inland, depth } = @inland
  thickness = depth + 1
  if min(@width, @height) <= 2 * thickness { return @spread_from(whole, unions) }
  proof @layout().places(depth, depth)
  proof if inland == 0 {
    no_room_inland(@every_patch, depth, @layout(), unions.sample)
  }

  if inland == 0 { return false }
  if depth > 0 {
    @refill(
      Area { left: depth, top: depth, right: @width - depth, bottom: @height - depth },
      inland,
    )
  }

  spec start = @choices()
  proof only_frame_spreads(start, @inland, @every_patch, @layout(), unions.sample)

  frame = [
    Area { ..whole, bottom: thickness },
    Area { ..whole, right: thickness },
    Area { ..whole, left: @width - thickness },
    Area { ..whole, top: @height - thickness },
  ]
  for done, strip in frame {
    invariant @trail.is_empty() and is_narrowing(@choices(), start)
    invariant every square in 0..@masks.size {
      if is_stable_at(start, square, @width + 1, unions.sample)
          or any earlier in 0..done { @layout().is_in(square, frame[earlier]) } {
        is_stable_at(@choices(), square, @width + 1, unions.sample)
      }
    }

    if not @spread_from(strip, unions) { return false }
  }

  true
}

pub spec fn Board.layout(self) -> Layout { Layout { width: @width, height: @height } }

pub fn Board.square_at(self, x: Size, y: Size) -> Square {
  proved require x <= @width and y < @height
  claim never panics
  claim result == @layout().square_at(x, y)

  proof @layout().places(x, y)
  margin + (y + 1) * (@width + 1) + x
}

pub inline fn Board.choices_at(self, square: Square) -> Mask { @masks[square].mask() }

pub spec fn Board.choices(self) -> [Mask] { packed.unpacked(@masks) }

// Returns a square's column and row.
pub fn Board.place_of(self, square: Square) -> (Size, Size) {
  proved require @layout().has(square)
  claim never panics
  claim result.0 == @layout().column(square) and result.1 == @layout().row(square)

  ((square - margin) % (@width + 1), (square - margin) / (@width + 1) - 1)
}

// Leaves a square only some of its choices, and spreads the change. At a dead end, where some
// square would be left with nothing, it returns false and leaves the board as it was.
pub inline fn Board.restrict<bytes>(
  edit self,
  square: Square,
  mask: Mask,
  unions: Unions<bytes>,
) -> Bool {
  require @trail.is_empty()
  proved require @layout().is_padded(@choices()) and @layout().has(square)
  claim never panics
  claim @trail.is_empty()
  claim if not result { @choices() == (old self).choices() }

  // What's left is the old choices with some crossed off, and nothing more could be.
  claim if result {
    is_narrowing(@choices(), (old self).choices()) and is_subset(@choices_at(square), mask)
  }

  claim if result and is_stable((old self).choices(), old @width + 1, unions.sample) {
    is_stable(@choices(), old @width + 1, unions.sample)
  }

  // Nothing is crossed off needlessly, and there's no false dead end. Whatever else crossing off
  // could end with is still on the board.
  claim every other: [Mask] {
    if is_narrowing(other, (old self).choices())
        and is_subset(other[square], mask)
        and is_stable(other, old @width + 1, unions.sample) {
      result and is_narrowing(other, @choices())
    }
  }

  fewer = @choices_at(square) & mask
  spec view = @view(square)
  spec before = @choices()
  proof @layout().finds(square)
  proof starts_restriction(before, square, mask, @width + 1, unions.sample)
  if fewer == 0 { return false }
  if @suits_neighbours(square, fewer, unions) {
    @set(square, fewer)
    return true
  }

  @copy_to_window(square)
  spec copied = @window.choices()
  proof view.is_fenced(copied, before)
  outcome = @window.narrow(fewer, unions, proof_only(view.live()))
  proof view.narrows_center(outcome, fewer, copied, @window.choices(), before, unions.sample)
  :narrowed(inside, on_rim) = outcome else return false
  spec start = before.with_item_at(square, fewer)
  spec pasted = view.pasted(before, @window.choices(), inside.joined(on_rim))
  if not on_rim.is_empty() {
    has_settled = @spread_past_window(square, inside, on_rim, unions)
    proof if has_settled {
      restricts(@choices(), pasted, start, before, view, on_rim, mask, unions.sample)
    }

    return has_settled
  }

  @copy_from_window(square, inside)
  prove @choices() == pasted
  proof restricts(pasted, pasted, start, before, view, on_rim, mask, unions.sample)
  true
}

// Leaves each square of the area only the choices that the plan allows there, and spreads the
// changes. Returns false at a dead end, with just some of them made.
pub simd fn Board.impose<bytes>(
  edit self,
  allowed: Allowed,
  area: Area,
  unions: Unions<bytes>,
) -> Bool {
  proved require @is_ready(unions.sample) and @layout() == allowed.plan.layout()
  proved require @layout().has_area(area) and every square in 0..@masks.size {
    @layout().is_in(square, area) or is_subset(@choices()[square], allowed.at_square(square))
  }

  claim never panics
  claim if result { @is_ready(unions.sample) and allowed.admits(@choices()) }

  // Nothing is crossed off needlessly, and there's no false dead end.
  claim if result {
    loses_no_way(@choices(), (old self).choices(), allowed, unions.sample)
  } else {
    has_no_way((old self).choices(), allowed, unions.sample)
  }

  proof allowed.admits_anything(@choices())
  if allowed.plan.allows_anything() { return true }
  for y in area.top..area.bottom {
    // So far, only choices that no allowed board could have are gone.
    invariant @is_ready(unions.sample)
      and loses_no_way(@choices(), (old self).choices(), allowed, unions.sample)
    invariant every square in 0..@masks.size {
      (@layout().is_in(square, area) and @layout().row(square) >= y)
        or is_subset(@choices()[square], allowed.at_square(square))
    }

    for x in area.left..area.right {
      invariant every square in 0..@masks.size {
        (@layout().is_in(square, area)
            and (@layout().row(square) > y
              or (@layout().row(square) == y and @layout().column(square) >= x)))
          or is_subset(@choices()[square], allowed.at_square(square))
      }

      spec before = @choices()
      has_settled = @impose_at(allowed, x, y, unions)
      proof ways_last(@choices(), before, (old self).choices(), allowed, unions.sample)
      if not has_settled { return false }
    }
  }

  true
}

inline fn Board.impose_at<bytes>(
  edit self,
  allowed: Allowed,
  x: Size,
  y: Size,
  unions: Unions<bytes>,
) -> Bool {
  proved require @is_ready(unions.sample) and @layout() == allowed.plan.layout()
  proved require @layout().has_place(x, y)
  claim never panics
  claim if result {
    @is_ready(unions.sample) and is_narrowing(@choices(), (old self).choices())
  }

  claim if result {
    every square in 0..@masks.size {
      if @layout().column(square) == x and @layout().row(square) == y {
        is_subset(@choices()[square], allowed.at_square(square))
      }
    }
  }

  claim if result {
    loses_no_way(@choices(), (old self).choices(), allowed, unions.sample)
  } else {
    has_no_way((old self).choices(), allowed, unions.sample)
  }

  (here, mask) = (@square_at(x, y), allowed.at(x, y))
  proof @layout().places(x, y)
  proof @has_its_padding(unions.sample)
  prove mask == allowed.at_square(here)
  prove every square in 0..@masks.size {
    if @layout().column(square) == x and @layout().row(square) == y { square == here }
  }

  spec before = @choices()
  if @choices_at(here) & ~mask == 0 { return true }
  has_settled = @restrict(here, mask, unions)
  proof if has_settled { fitting.narrows_twice(@choices(), before, @full()) }
  has_settled
}

// Whether the square could have just these choices, and cost its neighbours none of theirs.
inline fn Board.suits_neighbours<bytes>(
  self,
  square: Square,
  mask: Mask,
  unions: Unions<bytes>,
) -> Bool {
  proved require can_hold<bytes>(mask) and @width + 1 <= square < @masks.size - (@width + 1)
  claim never panics
  claim if result {
    is_stable_at(@choices().with_item_at(square, mask), square, @width + 1, unions.sample)
  }

  stride = @width + 1
  Around { right, below, left, above } = unions.around(Packed.of<bytes>(mask))
  lost = (@choices_at(square + 1) & ~right)
    | (@choices_at(square + stride) & ~below)
    | (@choices_at(square - 1) & ~left)
    | (@choices_at(square - stride) & ~above)
  lost == 0
}

// Starts to fetch what settling this square will need, since a large board is far from the cache.
pub inline fn Board.prefetch_around(self, center: Square) {
  claim never panics

  stride = @width + 1
  for row in 0..places.side {
    start = center + (row - places.reach) * stride - places.reach
    @masks.prefetch(start)
    @masks.prefetch(start + places.side)
  }

  for row in 1..4 { @counts.prefetch(center + row * stride) }
}

// No change gets across the padding, so it doesn't matter what the window holds beyond it.
inline fn Board.copy_to_window(edit self, center: Square) {
  proved require @layout().has(center)
  claim never panics
  claim @view(center).shows(@window.choices(), @choices())

  stride = @width + 1
  for row in 0..places.side {
    invariant @view(center).shows_up_to(row * places.side, @window.choices(), @choices())

    proof @view(center).has_row(row)
    start = center + (row - places.reach) * stride - places.reach
    if 0 <= start <= @masks.size - window.row_room {
      place = row * places.side
      @window.masks[place..place + window.row_room].copy_from(
        @masks[start..start + window.row_room]
      )
    }
  }
}

inline fn Board.copy_from_window(edit self, center: Square, changed: Places) {
  spec view = (old self).view(center)
  proved require @layout().has(center) and are_live(changed, view.live())
  claim never panics
  claim @choices() == view.pasted((old self).choices(), @window.choices(), changed)

  var rest = changed
  while rest.pop() is some(place) {
    decreases (rest.even, rest.odd)
    invariant view.is_pasting(@choices(), rest, (old self).choices(), @window.choices(), changed)

    proof view.pastes(place, @offsets)
    @set(center + @offsets[place], @window.masks[place].mask())
  }
}

// Does the same, and adds the changes to the trail.
inline fn Board.record_from_window(edit self, center: Square, changed: Places) {
  spec view = (old self).view(center)
  proved require @layout().has(center)
    and are_live(changed, view.live())
    and is_in_quilt(@trail, @layout())
  claim never panics
  claim @choices() == view.pasted((old self).choices(), @window.choices(), changed)
  claim @undone() == (old self).undone() and is_in_quilt(@trail, @layout())
  claim every square in 0..@masks.size {
    if view.is_at(square, changed) { is_queued(square, @trail, old @trail.size) }
  }

  var rest = changed
  while rest.pop() is some(place) {
    decreases (rest.even, rest.odd)
    invariant view.is_pasting(@choices(), rest, (old self).choices(), @window.choices(), changed)
    invariant @undone() == (old self).undone() and is_in_quilt(@trail, @layout())
    invariant @trail.size >= old @trail.size and every square in 0..@masks.size {
      if view.is_at(square, changed) and not view.is_at(square, rest) {
        is_queued(square, @trail, old @trail.size)
      }
    }

    proof view.pastes(place, @offsets)
    proof stays_queued(
      @trail,
      Change { square: view.square(place), before: @choices()[view.square(place)] },
      old @trail.size,
    )
    @record(center + @offsets[place], @window.masks[place].mask())
  }
}

// Carries on with a change that has reached the window's rim.
simd fn Board.spread_past_window<bytes>(
  edit self,
  center: Square,
  inside: Places,
  on_rim: Places,
  unions: Unions<bytes>,
) -> Bool {
  spec pasted = (old self).view(center)
    .pasted((old self).choices(), (old self).window.choices(), inside.joined(on_rim))
  proved require @trail.is_empty() and @layout().has(center) and @layout().is_padded(pasted)
  proved require are_live(inside, @view(center).live()) and are_live(on_rim, @view(center).live())
  claim never panics
  claim @trail.is_empty()
  claim if not result { @choices() == (old self).choices() }
  claim if result { is_narrowing(@choices(), pasted) }
  claim if result {
    every square in 0..@masks.size {
      if is_stable_at(pasted, square, @width + 1, unions.sample)
          or @view(center).is_at(square, on_rim) {
        is_stable_at(@choices(), square, @width + 1, unions.sample)
      }
    }
  }

  claim every other: [Mask] {
    if is_narrowing(other, pasted) and is_stable(other, @width + 1, unions.sample) {
      result and is_narrowing(other, @choices())
    }
  }

  @record_from_window(center, inside)
  done = @trail.size
  @record_from_window(center, on_rim)
  prove @choices() == pasted and is_off_padding(@trail, @choices())
  @spread(done, unions)
}

// Returns the squares of the quilt that are at most `radius` rows and columns from this one.
pub fn Board.area_around(self, square: Square, radius: Size) -> Area {
  proved require @layout().has(square) and radius <= 1 << 48
  claim never panics
  claim @layout().has_area(result)
  claim every near in 0..@layout().size() {
    @layout().is_in(near, result) == @layout().is_near(near, square, radius)
  }

  (x, y) = @place_of(square)
  Area {
    left: max(x - radius, 0),
    top: max(y - radius, 0),
    right: min(x + radius + 1, @width),
    bottom: min(y + radius + 1, @height),
  }
}

// Squares outside the hole are as they were, and none has lost a choice. Any stable board that
// gives those squares no more than they had is within this one, so the hole has all that can fit
// there.
pub spec fn is_unpicked(
  after: [Mask],
  before: [Mask],
  layout: Layout,
  center: Int,
  radius: Int,
  full: [Mask],
  sample: Grid,
) -> Bool {
  is_narrowing(before, after)
    and (every square in 0..before.size {
      layout.is_near(square, center, radius) or after[square] == before[square]
    })
    and every other: [Mask] {
      if could_fill(other, before, layout, center, radius, full, sample) {
        is_narrowing(other, after)
      }
    }
}

spec fn could_fill(
  other: [Mask],
  before: [Mask],
  layout: Layout,
  center: Int,
  radius: Int,
  full: [Mask],
  sample: Grid,
) -> Bool {
  is_narrowing(other, full)
    and is_stable(other, layout.stride(), sample)
    and other.size == before.size
    and every square in 0..before.size {
      layout.is_near(square, center, radius) or is_subset(other[square], before[square])
    }
}

// Gives the squares within a radius every choice that fits what's around them. The others don't
// change.
pub inline fn Board.unpick<bytes>(edit self, center: Square, radius: Size, unions: Unions<bytes>) {
  proved require @is_ready(unions.sample) and @layout().has(center) and radius < 1 << 48
  claim never panics
  claim @is_ready(unions.sample)
  claim is_unpicked(
    @choices(),
    (old self).choices(),
    @layout(),
    center,
    radius,
    @full(),
    unions.sample,
  )

  hole = @area_around(center, radius)
  rimmed = @area_around(center, radius + 1)
  spec view = @view(center)
  spec before = @choices()

  // The choices that they had before fitted together, so those at least are left.
  if radius + 1 >= places.reach {
    @refill(hole, @every_patch)
    spec start = @choices()
    proof refills(start, before, view, radius, @every_patch, @every_patch, @inland, unions.sample)
    has_settled = @spread_from(rimmed, unions)
    if not has_settled { panic("unpicking led to a dead end") }
    proof unpicks(@choices(), start, before, view, radius, @every_patch, unions.sample)
    return
  }

  (x, y) = @place_of(center)
  refilled = Places.of(in_window(hole, x, y))
  var from = Places.of(in_window(rimmed, x, y)), choices = @every_patch
  prove view.holds_near(refilled, radius) and view.holds_near(from, radius + 1)
  spec around = from

  // The inland choices fit beside each other, so then only the hole's surroundings have to spread.
  if min(min(hole.left, @width - hole.right), min(hole.top, @height - hole.bottom))
      >= @inland.depth {
    (from, choices) = (from.without(refilled), @inland.choices)
  }

  @copy_to_window(center)
  spec copied = @window.choices()
  @window.refill(refilled, choices)
  spec filled = @window.choices()
  proof refills_in_window(
    refilled, around, from, choices, copied, filled, before, view, radius, @every_patch, @inland,
    unions.sample,
  )
  outcome = @window.spread(from, unions, proof_only(view.live()))
  proof unpicks_in_window(
    outcome,
    refilled,
    from,
    filled,
    @window.choices(),
    before,
    view,
    radius,
    @every_patch,
    unions.sample,
  )
  if outcome is :dead_end { panic("unpicking led to a dead end") }
  @copy_from_window(center, refilled)
}

// Does the same, but gives back no choice that the plan rules out.
pub inline fn Board.unpick_as_allowed<bytes>(
  edit self,
  center: Square,
  radius: Size,
  allowed: Allowed,
  unions: Unions<bytes>,
) {
  spec before = (old self).choices()
  proved require @is_ready(unions.sample) and @layout().has(center) and radius < 1 << 48
  proved require @layout() == allowed.plan.layout() and allowed.admits(@choices())
  claim never panics
  claim @is_ready(unions.sample) and allowed.admits(@choices())
  claim is_unpicked_as_allowed(@choices(), before, allowed, center, radius, @full(), unions.sample)

  @unpick(center, radius, unions)
  spec refilled = @choices()
  has_settled = @impose(allowed, @area_around(center, radius), unions)
  proof imposes_on_hole(
    @choices(),
    refilled,
    before,
    allowed,
    center,
    radius,
    @full(),
    unions.sample,
  )
  if not has_settled { panic("unpicking led to a dead end") }
}

// Returns where the area is in a window that's centered on this column and row.
inline fn in_window(area: Area, x: Size, y: Size) -> Part {
  (left, top) = (x - places.reach, y - places.reach)
  Part {
    left: area.left - left,
    top: area.top - top,
    right: area.right - left,
    bottom: area.bottom - top,
  }
}

pub spec fn is_settled(choices: Mask, originals: [Patch]) -> Bool {
  choices.is_power_of_two() and choices.trailing_zeros() < originals.size
}

pub spec fn patch_of(choices: Mask, originals: [Patch]) -> Patch {
  originals.get(choices.trailing_zeros()) else 0
}

// Each square of the quilt is the patch that's left in that square of the board.
pub spec fn is_quilt_of(quilt: Grid, choices: [Mask], layout: Layout, originals: [Patch]) -> Bool {
  quilt.width == layout.width
    and quilt.height == layout.height
    and has_rows(quilt.patches, quilt.height, choices, layout, originals)
}

pub spec fn has_rows(
  patches: [Patch],
  rows: Int,
  choices: [Mask],
  layout: Layout,
  originals: [Patch],
) -> Bool {
  every y in 0..rows {
    every x in 0..layout.width {
      (at, square) = (y * layout.width + x, layout.square_at(x, y))
      0 <= at < patches.size
        and 0 <= square < choices.size
        and patches[at] == patch_of(choices[square], originals)
    }
  }
}

// Returns the quilt, once every square is down to one choice. Each bit stands for a patch of
// `originals`.
pub simd fn Board.into_quilt(take self, originals: [Patch]) -> Grid {
  spec layout = (old self).layout()
  spec choices = (old self).choices()
  proved require @width >= 1 and @height >= 1
  proved require every square in 0..choices.size {
    if layout.has(square) { is_settled(choices[square], originals) }
  }

  claim never panics
  claim is_quilt_of(result, choices, layout, originals)

  // The counts are dropped first. The quilt is as large, so that keeps it from adding to the peak.
  (width, height) = (@width, @height)
  masks = (take self).into_masks()
  var patches = List.filled(width * height, Patch(0))
  for y in 0..height {
    // The rows above this one have been read.
    invariant has_rows(patches, y, choices, layout, originals)

    start = margin + (y + 1) * (width + 1)
    spec before = patches
    proof finds_row(y, choices, layout, originals)
    read_row(masks[start..start + width], originals, edit patches[y * width..(y + 1) * width])
    proof adds_row(patches, before, y, start, choices, layout, originals)
  }

  Grid { width, height, patches }
}

inline fn read_row<bytes>(masks: [Packed<bytes>], originals: [Patch], edit row: [Patch]) {
  proved require row.size == masks.size
  proved require every stored in masks { is_settled(stored.mask(), originals) }
  claim never panics
  claim every x in 0..row.size { row[x] == patch_of(masks[x].mask(), originals) }

  for x, stored in masks {
    mask = stored.mask()
    if not mask.is_power_of_two() { panic("a square isn't settled") }
    row[x] = originals[mask.trailing_zeros()]
  }
}

fn Board.into_masks<bytes>(take self) -> List<Packed<bytes>> { take @masks }

fn Board.refill<bytes>(edit self, area: Area, choices: Mask) {
  proved require can_hold<bytes>(choices) and @layout().has_area(area)
  claim never panics
  claim every square in 0..@masks.size {
    @choices()[square]
      == if @layout().is_in(square, area) { choices } else { (old self).choices()[square] }
  }

  for y in area.top..area.bottom {
    invariant every square in 0..@masks.size {
      @choices()[square]
        == if @layout().is_in(square, area) and @layout().row(square) < y {
          choices
        } else {
          (old self).choices()[square]
        }
    }

    proof @layout().has_run(area.left, area.right, y)
    start = @square_at(0, y)
    @masks[start + area.left..start + area.right].fill(Packed.of<bytes>(choices))
    @counts[start + area.left..start + area.right].fill(u8(choices.count_ones()))
  }
}

// Has every square of the area narrow its neighbours. Returns false at a dead end.
fn Board.spread_from<bytes>(edit self, area: Area, unions: Unions<bytes>) -> Bool {
  proved require @trail.is_empty() and @layout().has_area(area) and @layout().is_padded(@choices())
  claim never panics
  claim @trail.is_empty()
  claim if result { is_narrowing(@choices(), (old self).choices()) }
  claim if result {
    every square in 0..@masks.size {
      if is_stable_at((old self).choices(), square, @width + 1, unions.sample)
          or @layout().is_in(square, area) {
        is_stable_at(@choices(), square, @width + 1, unions.sample)
      }
    }
  }

  claim every other: [Mask] {
    if is_narrowing(other, (old self).choices()) and is_stable(other, @width + 1, unions.sample) {
      result and is_narrowing(other, @choices())
    }
  }

  for y in area.top..area.bottom {
    invariant @trail.is_empty() and is_narrowing(@choices(), (old self).choices())
    invariant every square in 0..@masks.size {
      if is_stable_at((old self).choices(), square, @width + 1, unions.sample)
          or (@layout().is_in(square, area) and @layout().row(square) < y) {
        is_stable_at(@choices(), square, @width + 1, unions.sample)
      }
    }

    invariant every other: [Mask] {
      if is_narrowing(other, (old self).choices()) and is_stable(other, @width + 1, unions.sample) {
        is_narrowing(other, @choices())
      }
    }

    for x in area.left..area.right {
      invariant @trail.size == x - area.left and is_off_padding(@trail, @choices())
      invariant every at in 0..@trail.size {
        @trail[at].square == @layout().square_at(area.left + at, y)
      }

      proof @layout().places(x, y)
      square = @square_at(x, y)
      @trail.push(Change { square, before: @choices_at(square) })
    }

    prove every square in 0..@masks.size {
      if @layout().is_in(square, area) and @layout().row(square) == y {
        is_queued(square, @trail, 0)
      }
    } by {
      @layout().finds(square)
    }

    if not @spread(0, unions) { return false }
  }

  true
}

// Spreads the changes on the trail until nothing shrinks, or undoes them all at a dead end. Those
// before `from` have been spread already.
simd fn Board.spread<bytes>(edit self, from: Size, unions: Unions<bytes>) -> Bool {
  proved require @layout().is_padded(@choices()) and is_off_padding(@trail, @choices())
  claim never panics
  claim @trail.is_empty()
  claim if not result { @choices() == (old self).undone() }
  claim if result { is_narrowing(@choices(), (old self).choices()) }
  claim if result {
    every square in 0..@masks.size {
      if is_stable_at((old self).choices(), square, old @width + 1, unions.sample)
          or is_queued(square, old @trail, from) {
        is_stable_at(@choices(), square, old @width + 1, unions.sample)
      }
    }
  }

  claim every other: [Mask] {
    if is_off_padding(old @trail, (old self).choices())
        and is_narrowing(other, (old self).choices())
        and is_stable(other, old @width + 1, unions.sample) {
      result and is_narrowing(other, @choices())
    }
  }

  var done = from
  while done < @trail.size {
    decreases @work_left() - done
    invariant is_narrowing(@choices(), (old self).choices())
    invariant every square in 0..@masks.size {
      if is_stable_at((old self).choices(), square, @width + 1, unions.sample)
          or is_queued(square, old @trail, from) {
        is_stable_at(@choices(), square, @width + 1, unions.sample)
          or is_queued(square, @trail, done)
      }
    }

    invariant if is_off_padding(old @trail, (old self).choices()) {
      is_off_padding(@trail, @choices())
    }

    // Nothing has been crossed off needlessly.
    invariant every other: [Mask] {
      if is_off_padding(old @trail, (old self).choices())
          and is_narrowing(other, (old self).choices())
          and is_stable(other, @width + 1, unions.sample) {
        is_narrowing(other, @choices())
      }
    }

    // The trail leads back to the old choices, so a dead end can be undone.
    invariant @undone() == (old self).undone()

    proof @layout().finds(@trail[done].square)
    if not @narrow_neighbours(@trail[done].square, unions) {
      @undo()
      return false
    }

    done += 1
  }

  @trail.clear()
  true
}

// Leaves each neighbour only the choices that fit beside this square. Returns false at a dead end.
inline fn Board.narrow_neighbours<bytes>(edit self, square: Square, unions: Unions<bytes>) -> Bool {
  proved require @width + 1 <= square < @masks.size - (@width + 1)
  claim never panics
  claim @follows(old self)
  claim @undone() == (old self).undone()
  claim @work_left() <= (old self).work_left()
  claim if result {
    every side: Side {
      next = neighbour(square, side, @width + 1)
      0 <= next < @masks.size
        and fits((old self).choices()[square], side, @choices()[next], unions.sample)
    }
  }

  claim every other: [Mask] {
    if (old self).choices()[square] != 0
        and is_narrowing(other, (old self).choices())
        and is_stable_at(other, square, @width + 1, unions.sample) {
      result and is_narrowing(other, @choices())
    }
  }

  stride = @width + 1
  Around { right, below, left, above } = unions.around(@masks[square])
  spec here = @choices()[square]
  proof what_fits(here, :right, right, unions.sample)
  proof what_fits(here, :below, below, unions.sample)
  proof what_fits(here, :left, left, unions.sample)
  proof what_fits(here, :above, above, unions.sample)
  spec start = @choices()

  // Any other way of crossing off leaves each neighbour within its lookup too.
  prove every other: [Mask] {
    if here != 0
        and is_narrowing(other, start)
        and is_stable_at(other, square, stride, unions.sample) {
      (if square + 1 < start.size { is_subset(other[square + 1], right) } else { true })
        and (if square + stride < start.size {
          is_subset(other[square + stride], below)
        } else {
          true
        })
        and (if square >= 1 { is_subset(other[square - 1], left) } else { true })
        and (if square >= stride { is_subset(other[square - stride], above) } else { true })
    }
  }

  if not @shrink(square + 1, right) { return false }
  spec first = @choices()

  if not @shrink(square + stride, below) { return false }
  spec second = @choices()

  if not @shrink(square - 1, left) { return false }
  spec third = @choices()

  if not @shrink(square - stride, above) { return false }

  // A neighbour that fitted after its own turn has only shrunk since, so it still fits.
  prove is_narrowing(@choices(), third) and is_narrowing(@choices(), second)
  prove is_narrowing(@choices(), first) and is_narrowing(@choices(), start)
  prove fits(here, :right, @choices()[square + 1], unions.sample)
  true
}

// Returns false, and changes nothing, if the square would lose its last choice.
inline fn Board.shrink(edit self, square: Square, mask: Mask) -> Bool {
  proved require square < @masks.size
  claim never panics
  claim @follows(old self)
  claim @undone() == (old self).undone()
  claim @work_left() <= (old self).work_left()
  claim square < @masks.size
  claim if result { is_subset(@choices()[square], mask) }
  claim every other: [Mask] {
    if is_narrowing(other, (old self).choices()) and is_subset(other[square], mask) {
      result and is_narrowing(other, @choices())
    }
  }

  before = @choices_at(square)
  after = before & mask
  if after == 0 { return before == 0 }

  // Whether it shrinks is hard to predict, so it's always recorded, and dropped if it didn't.
  @record(square, after)
  @trail.truncate(@trail.size - Int(after == before))
  proof fitting.weighs_less(@choices(), (old self).choices())
  true
}

inline fn Board.record<bytes>(edit self, square: Square, mask: Mask) {
  proved require can_hold<bytes>(mask)
  claim square < @masks.size and @choices() == (old self).choices().with_item_at(square, mask)
  claim @trail == old @trail + [Change { square, before: (old self).choices()[square] }]
  claim @undone() == (old self).undone()

  @trail.push(Change { square, before: @choices_at(square) })
  proof undoes_last(@choices(), old @trail, square, mask)
  @set(square, mask)
}

fn Board.undo(edit self) {
  claim never panics
  claim @trail.is_empty() and @choices() == (old self).undone()

  while @trail.pop() is some(change) {
    invariant @undone() == (old self).undone()

    @set(change.square, change.before)
  }
}

inline fn Board.set<bytes>(edit self, square: Square, mask: Mask) {
  proved require can_hold<bytes>(mask)
  claim square < @masks.size and @choices() == (old self).choices().with_item_at(square, mask)

  @masks[square].set(mask)
  @counts[square] = u8(mask.count_ones())
}
