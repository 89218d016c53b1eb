// Tries a change on a copy of the 11 by 11 squares around it.
//
// On an unforgiving sample most picks lead to a dead end a few squares away. In a copy there's then
// nothing to undo, and the squares that have to be looked at fit in two words, in place of a queue.
//
// The copy's places are in reading order. Its side is odd, so even and odd places alternate like a
// chessboard's, and a change spreads in waves from one kind to the other.
import hint
import ./patch { Mask }
import ./unions { Unions }

pub const reach = 5
pub const side = 2 * reach + 1
pub const center = reach * side + reach

// Rows are copied in whole vectors, so each takes one square too many.
pub const row_room = side + 1

// A set of places. Bit b of `even` is place 2b, and that of `odd` is the place after it.
pub data Places { even: u64, odd: u64 }

pub type Outcome =
  | dead_end
  // Those on the rim have yet to narrow their neighbours, which aren't all in the window.
  | narrowed(inside: Places, on_rim: Places)

// It's long enough for the neighbours of any bit, so that the hot loop's indexes need no guards.
pub type Window { pub masks: [Mask; 160] = [0; 160] }

const rim = Places { even: rim_bits(0), odd: rim_bits(1) }

fn rim_bits(parity: Int) -> u64 {
  var bits: u64 = 0
  for place in parity..128 by 2 {
    is_inside = 0 < place / side < side - 1 and 0 < place % side < side - 1
    if not is_inside { bits |= u64(1) << (place / 2) }
  }

  bits
}

// Gives the center fewer choices, and spreads that as far as the rim.
pub inline fn Window.narrow<bytes>(edit self, fewer: Mask, unions: Unions<bytes>) -> Outcome {
  @masks[center] = fewer
  var shrunk = u64(1) << (center / 2), even = shrunk, odd = u64(0)
  loop {
    shrunk = @wave<0, bytes>(shrunk & ~rim.even, unions) else return :dead_end
    odd |= shrunk
    if shrunk & ~rim.odd == 0 { break }

    shrunk = @wave<1, bytes>(shrunk & ~rim.odd, unions) else return :dead_end
    even |= shrunk
    if shrunk & ~rim.even == 0 { break }
  }

  :narrowed(
    Places { even: even & ~rim.even, odd: odd & ~rim.odd },
    Places { even: even & rim.even, odd: odd & rim.odd },
  )
}

// Has each of these places narrow its neighbours. Returns those that shrank, or none at a dead end.
inline fn Window.wave<parity, bytes>(edit self, places: u64, unions: Unions<bytes>) -> u64? {
  // Bits are counted from the first place inside the rim, so that no neighbour's is negative.
  first = side + 1 + parity
  var rest = places >> (first / 2), shrunk = u64(0)
  while rest != 0 {
    bit = rest.trailing_zeros()
    rest &= rest - 1
    place = first + 2 * bit
    [right, below, left, above] = unions.around(@masks[place])
    var sides = try @shrink(place + side, below)
    sides = sides * 32 + try @shrink(place + 1, right)
    sides = sides * 2 + try @shrink(place - 1, left)
    sides = sides * 32 + try @shrink(place - side, above)
    shrunk |= sides << bit
  }

  shrunk << parity
}

// Returns 1 if the place lost choices and 0 if not, which is too hard to predict to branch on. It
// returns none if it lost its last. The board's border has none to lose.
inline fn Window.shrink(edit self, place: Int, allowed: Mask) -> u64? {
  before = @masks[place]
  after = before & allowed
  if after == 0 {
    hint.cold_path()
    if before != 0 { return none }
  }

  @masks[place] = after
  u64(after < before)
}

pub inline fn Places.is_empty(self) -> Bool { @even | @odd == 0 }

pub inline fn Places.each(self, visit: fn(Int)) {
  for parity, bits in [@even, @odd] {
    var rest = bits
    while rest != 0 {
      visit(2 * rest.trailing_zeros() + parity)
      rest &= rest - 1
    }
  }
}
