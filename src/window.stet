// Tries a change on a copy of the 11 by 11 squares around it.
//
// On an unforgiving sample most picks lead to a dead end a few squares away. In a copy there's then
// nothing to undo, and the squares that have to be looked at fit in two words, in place of a queue.
//
// The copy's places are in reading order. Its side is odd, so even and odd places alternate like a
// chessboard's, and a change spreads in waves from one kind to the other.
import hint
import ./packed { Packed }
import ./patch { Mask }
import ./unions { Around, Unions }

pub const reach = 5
pub const side = 2 * reach + 1
pub const center = reach * side + reach

// Rows are copied in whole vectors, so each takes one square too many.
pub const row_room = side + 1

// A set of places. Bit b of `even` is place 2b, and that of `odd` is the place after it.
pub data Places { even: u64, odd: u64 }

pub type Outcome =
  | dead_end
  // Those on the rim have yet to narrow their neighbours, which aren't all in the window.
  | narrowed(inside: Places, on_rim: Places)

// It's long enough for the neighbours of any bit, so that the hot loop's indexes need no guards.
pub type Window<bytes> { pub masks: [Packed<bytes>; 160] }

pub fn Window.new<bytes>() -> Window<bytes> { Window { masks: [Packed.of<bytes>(0); 160] } }

const rim = Places { even: rim_bits(0), odd: rim_bits(1) }

fn rim_bits(parity: Int) -> u64 {
  var bits: u64 = 0
  for place in parity..128 by 2 {
    is_inside = 0 < place / side < side - 1 and 0 < place % side < side - 1
    if not is_inside { bits |= u64(1) << (place / 2) }
  }

  bits
}

// Gives the center fewer choices, and spreads that as far as the rim.
pub inline fn Window.narrow<bytes>(edit self, fewer: Mask, unions: Unions<bytes>) -> Outcome {
  @masks[center].set(fewer)
  var shrunk = u64(1) << (center / 2), even = shrunk, odd = u64(0)
  loop {
    shrunk = @wave<0>(shrunk & ~rim.even, unions) else return :dead_end
    odd |= shrunk
    if shrunk & ~rim.odd == 0 { break }

    shrunk = @wave<1>(shrunk & ~rim.odd, unions) else return :dead_end
    even |= shrunk
    if shrunk & ~rim.even == 0 { break }
  }

  :narrowed(
    Places { even: even & ~rim.even, odd: odd & ~rim.odd },
    Places { even: even & rim.even, odd: odd & rim.odd },
  )
}

// Has each of these places narrow its neighbours. Returns those that shrank, or none at a dead end.
inline fn Window.wave<bytes, parity>(edit self, places: u64, unions: Unions<bytes>) -> u64? {
  require places < 1 << 55

  // Bits are counted from the first place inside the rim, so that no neighbour's is negative.
  first = side + 1 + parity
  var rest = places >> (first / 2), shrunk = u64(0)
  while rest != 0 {
    invariant rest < 1 << 49 and shrunk < 1 << 62

    bit = rest.trailing_zeros()
    rest &= rest - 1
    place = first + 2 * bit
    Around { right, below, left, above } = unions.around(@masks[place].mask())
    var sides = try @shrink(place + side, below)
    sides = sides * 32 + try @shrink(place + 1, right)
    sides = sides * 2 + try @shrink(place - 1, left)
    sides = sides * 32 + try @shrink(place - side, above)
    shrunk |= sides << bit
  }

  shrunk << parity
}

// Returns 1 if the place lost choices and 0 if not, which is too hard to predict to branch on. It
// returns none if it lost its last. The board's border has none to lose.
inline fn Window.shrink(edit self, place: Int, allowed: Mask) -> u64? {
  before = @masks[place].mask()
  after = before & allowed
  if after == 0 {
    hint.cold_path()
    if before != 0 { return none }
  }

  @masks[place].set(after)
  u64(after < before)
}

// A column or a row of the window, or the end of them.
pub type Line = Int where 0 <= it <= side

// The places in columns `left..right` of rows `top..bottom`.
pub data Part { left: Line, top: Line, right: Line, bottom: Line }

// Gives each place of the hole as many of these choices as fit. `rimmed` is the hole and the
// squares of the quilt that are next to it, which can't shrink, since they fitted with fewer
// choices.
//
// Nearly every place changes, so it's quicker to sweep them all than to keep track. A sweep forward
// leaves nothing to spread right or down, and one backward leaves nothing to spread left or up.
pub inline fn Window.refill<bytes>(
  edit self,
  hole: Part,
  rimmed: Part,
  choices: Mask,
  unions: Unions<bytes>,
) {
  for y in hole.top..hole.bottom {
    for x in hole.left..hole.right { @masks[y * side + x].set(choices) }
  }

  forward = Part { ..rimmed, right: hole.right, bottom: hole.bottom }
  backward = Part { ..rimmed, left: hole.left, top: hole.top }
  _ = @sweep_forward(forward, unions)
  while @sweep_backward(backward, unions) and @sweep_forward(forward, unions) {}
}

// Returns whether anything shrank.
inline fn Window.sweep_forward<bytes>(edit self, part: Part, unions: Unions<bytes>) -> Bool {
  var lost: Mask = 0
  for y in part.top..part.bottom {
    var here = @masks[y * side + part.left].mask()
    for place in y * side + part.left..y * side + part.right {
      Around { right, below, .. } = unions.around(here)
      here = @keep(place + 1, right, edit lost)
      _ = @keep(place + side, below, edit lost)
    }
  }

  lost != 0
}

inline fn Window.sweep_backward<bytes>(edit self, part: Part, unions: Unions<bytes>) -> Bool {
  var lost: Mask = 0
  for y in reverse part.top..part.bottom {
    var here = @masks[y * side + part.right - 1].mask()
    for place in reverse y * side + part.left..y * side + part.right {
      Around { left, above, .. } = unions.around(here)
      here = @keep(place - 1, left, edit lost)
      _ = @keep(place - side, above, edit lost)
    }
  }

  lost != 0
}

// Returns the choices that are kept, and adds the others to `lost`.
inline fn Window.keep(edit self, place: Int, allowed: Mask, edit lost: Mask) -> Mask {
  lost |= @masks[place].mask() & ~allowed
  kept = @masks[place].mask() & allowed
  @masks[place].set(kept)
  kept
}

pub inline fn Places.is_empty(self) -> Bool { @even | @odd == 0 }

pub inline fn Places.each(self, visit: fn(Int)) {
  for parity, bits in [@even, @odd] {
    var rest = bits
    while rest != 0 {
      visit(2 * rest.trailing_zeros() + parity)
      rest &= rest - 1
    }
  }
}
