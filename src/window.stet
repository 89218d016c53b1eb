// Tries a change on a copy of the 11 by 11 squares around it.
//
// On an unforgiving sample most picks lead to a dead end a few squares away. In a copy there's then
// nothing to undo, and the squares that have to be looked at fit in two words, in place of a queue.
// A change spreads in waves, from the even places to the odd ones and back.
import ./packed { Packed }
import ./patch { Mask }
import ./places { Part, Places, reach, side }
import ./unions { Around, Unions }

const center = reach * side + reach

// Rows are copied in whole vectors, so each takes one square too many.
pub const row_room = side + 1

pub type Outcome =
  | dead_end
  // Those on the rim have yet to narrow their neighbours, which aren't all in the window.
  | narrowed(inside: Places, on_rim: Places)

// It's long enough for the neighbours of any bit, so that the hot loop's indexes need no guards.
pub type Window<bytes> { pub masks: [Packed<bytes>; 160] }

pub fn Window.new<bytes>() -> Window<bytes> { Window { masks: [Packed.of<bytes>(0); 160] } }

const rim =
  Places.all().without(Places.of(Part { left: 1, top: 1, right: side - 1, bottom: side - 1 }))

pub spec fn Window.choices(self) -> [Mask] { packed.unpacked(@masks) }

pub inline fn Window.refill<bytes>(edit self, hole: Places, choices: Mask) {
  claim if packed.can_hold<bytes>(choices) {
    every place in 0..160 {
      @choices()[place] == if hole.has(place) { choices } else { (old self).choices()[place] }
    }
  }

  var rest = hole
  while rest.pop() is some(popped) {
    invariant every place in 0..128 {
      if rest.has(place) { hole.has(place) }
    }

    invariant if packed.can_hold<bytes>(choices) {
      every place in 0..160 {
        @choices()[place]
          == if hole.has(place) and not rest.has(place) {
            choices
          } else {
            (old self).choices()[place]
          }
      }
    }

    @masks[popped].set(choices)
  }
}

// Gives the center fewer choices, and spreads that as far as the rim.
pub inline fn Window.narrow<bytes>(edit self, fewer: Mask, unions: Unions<bytes>) -> Outcome {
  @masks[center].set(fewer)
  @spread(Places { even: u64(1) << (center / 2), odd: 0 }, unions)
}

// Has these places narrow their neighbours, and so on, as far as the rim.
pub inline fn Window.spread<bytes>(edit self, from: Places, unions: Unions<bytes>) -> Outcome {
  var even = from.even, odd = from.odd
  var next_even = from.even, next_odd = from.odd
  loop {
    next_odd |= @wave<0>(next_even & ~rim.even, unions) else return :dead_end
    odd |= next_odd
    if next_odd & ~rim.odd == 0 { break }

    next_even = @wave<1>(next_odd & ~rim.odd, unions) else return :dead_end
    even |= next_even
    next_odd = 0
    if next_even & ~rim.even == 0 { break }
  }

  changed = Places { even, odd }
  :narrowed(changed.without(rim), changed.within(rim))
}

// Has each of these places narrow its neighbours. Returns those that shrank, or none at a dead end.
inline fn Window.wave<bytes, parity>(edit self, places: u64, unions: Unions<bytes>) -> u64? {
  require places < 1 << 55
  proved require places < 1 << 55

  // Bits are counted from the first place inside the rim, so that no neighbour's is negative.
  first = side + 1 + parity
  var rest = places >> (first / 2), shrunk = u64(0)
  while rest != 0 {
    invariant rest < 1 << 49 and shrunk < 1 << 62

    bit = rest.trailing_zeros()
    rest &= rest - 1
    place = first + 2 * bit
    Around { right, below, left, above } = unions.around(@masks[place])
    var sides = try @shrink(place + side, below)
    sides = sides * 32 + try @shrink(place + 1, right)
    sides = sides * 2 + try @shrink(place - 1, left)
    sides = sides * 32 + try @shrink(place - side, above)
    shrunk |= sides << bit
  }

  shrunk << parity
}

// Returns 1 if the place lost choices and 0 if not, which is too hard to predict to branch on. It
// returns none if it lost its last. The board's border has none to lose.
inline fn Window.shrink(edit self, place: Int, allowed: Mask) -> u64? {
  claim if result is some(bit) { bit <= 1 }

  before = @masks[place].mask()
  after = before & allowed
  if after == 0 and before != 0 { return none }
  @masks[place].set(after)
  u64(after < before)
}
