// Tries a change on a copy of the 11 by 11 squares around it.
//
// On an unforgiving sample most picks lead to a dead end a few squares away. In a copy there's then
// nothing to undo, and the squares that have to be looked at fit in two words, in place of a queue.
// A change spreads in waves, from the even places to the odd ones and back.
part proofs/window

import ./fitting { fits, is_narrowing, is_stable_at, is_subset, neighbour, weight }
import ./grid { Grid, Side }
import ./packed { Packed }
import ./patch { Mask }
import ./places { Part, Places, has_place, pop_bit, reach, side }
import ./unions { Around, Unions, is_around }

pub const center = reach * side + reach

// Rows are copied in whole vectors, so each takes one square too many.
pub const row_room = side + 1

// A window's list is this long. A word's bits are counted from `side + 1` places in, and a
// neighbour is up to `side` further, so this covers any bit and the hot loop's indexes need no
// guards. It's rounded up to a whole number of vectors.
pub const room = (places.capacity + 2 * side + 1 + 31) / 32 * 32

// In either word, the places inside the rim are among the bits from `first_bit` up to `end_bit`.
const first_bit = (side + 1) / 2
const end_bit = side * (side - 1) / 2
const inner_bits = end_bit - first_bit

// A place's four neighbours are all in one word, where they're spread over this many bits.
const neighbour_bits = side + 1

pub type Outcome =
  | dead_end
  // Those on the rim have yet to narrow their neighbours, which aren't all in the window.
  | narrowed(inside: Places, on_rim: Places)

pub type Window<bytes> { pub masks: [Packed<bytes>; room] }

pub fn Window.new<bytes>() -> Window<bytes> { Window { masks: [Packed.of<bytes>(0); room] } }

const rim =
  Places.all().without(Places.of(Part { left: 1, top: 1, right: side - 1, bottom: side - 1 }))

pub spec fn Window.choices(self) -> [Mask] { packed.unpacked(@masks) }

// Whether the place is inside the rim, so that all its neighbours are in the window.
pub spec fn is_inner(place: Int) -> Bool {
  side <= place < side * (side - 1) and 1 <= place % side < side - 1
}

// In claims, a place is `live` if it holds a square of the quilt, and not its padding or whatever
// is beyond that. The live places have choices, and a change can't get from them to any other
// place.
pub spec fn is_fenced(choices: [Mask], live: [Bool]) -> Bool {
  choices.size == room and live.size == room and every place in 0..room {
    if live[place] {
      place < places.count
        and choices[place] != 0
        and (not is_inner(place) or every to: Side {
          live[neighbour(place, to, side)] or choices[neighbour(place, to, side)] == 0
        })
    }
  }
}

pub spec fn are_live(some_places: Places, live: [Bool]) -> Bool {
  live.size == room and every place in 0..places.capacity {
    if some_places.has(place) { live[place] }
  }
}

// No live place inside the rim gives a reason to cross anything off.
pub spec fn is_stable_inside(choices: [Mask], live: [Bool], sample: Grid) -> Bool {
  every place in 0..live.size {
    if live[place] and is_inner(place) { is_stable_at(choices, place, side, sample) }
  }
}

// Spreading from these places took the window from `before` to `after` exactly, as far as the rim.
pub spec fn has_spread(
  outcome: Outcome,
  before: [Mask],
  after: [Mask],
  from: Places,
  live: [Bool],
  sample: Grid,
) -> Bool {
  opaque
  match outcome {
    :dead_end => every other: [Mask] {
      not (is_narrowing(other, before) and is_stable_inside(other, live, sample))
    }
    :narrowed(inside, on_rim) => is_narrowing(after, before)
      and are_live(inside, live)
      and are_live(on_rim, live)
      and (every place in 0..before.size {
        if from.has(place) or after[place] != before[place] {
          inside.has(place) or on_rim.has(place)
        }
      })
      and (every place in 0..places.capacity {
        if inside.has(place) { is_stable_at(after, place, side, sample) }
      })
      and (every place in 0..places.capacity {
        not (if is_inner(place) { on_rim } else { inside }).has(place)
      })
      and (every other: [Mask] {
        if is_narrowing(other, before) and is_stable_inside(other, live, sample) {
          is_narrowing(other, after)
        }
      })
  }
}

pub inline fn Window.refill<bytes>(edit self, hole: Places, choices: Mask) {
  claim never panics
  claim if packed.can_hold<bytes>(choices) {
    every place in 0..room {
      @choices()[place] == if hole.has(place) { choices } else { (old self).choices()[place] }
    }
  }

  var rest = hole
  while rest.pop() is some(popped) {
    decreases (rest.even, rest.odd)
    invariant every place in 0..places.capacity {
      if rest.has(place) { hole.has(place) }
    }

    invariant if packed.can_hold<bytes>(choices) {
      every place in 0..room {
        @choices()[place]
          == if hole.has(place) and not rest.has(place) {
            choices
          } else {
            (old self).choices()[place]
          }
      }
    }

    @masks[popped].set(choices)
  }
}

// Gives the center fewer choices, and spreads that as far as the rim.
pub inline fn Window.narrow<bytes>(
  edit self,
  fewer: Mask,
  unions: Unions<bytes>,
  live: ProofOnly<List<Bool>>,
) -> Outcome {
  proved require is_fenced(@choices(), live) and live[center]
  proved require fewer != 0 and packed.can_hold<bytes>(fewer)
  claim never panics
  claim has_spread(
    result,
    (old self).choices().with_item_at(center, fewer),
    @choices(),
    only_center(),
    live,
    unions.sample,
  )

  @masks[center].set(fewer)
  @spread(only_center(), unions, live)
}

pub inline fn only_center() -> Places {
  claim every place in 0..room { result.has(place) == (place == center) } by bits

  Places { even: u64(1) << (center / 2), odd: 0 }
}

// Has these places narrow their neighbours, and so on, as far as the rim.
pub inline fn Window.spread<bytes>(
  edit self,
  from: Places,
  unions: Unions<bytes>,
  live: ProofOnly<List<Bool>>,
) -> Outcome {
  proved require is_fenced(@choices(), live) and are_live(from, live)
  claim never panics
  claim has_spread(result, (old self).choices(), @choices(), from, live, unions.sample)

  spec start = @choices()
  var changed = from, next = from
  loop {
    decreases weight(@choices())

    // Of the places that have changed, only the `next` have yet to narrow their neighbours.
    invariant is_spreading(@choices(), changed, next, start, from, live, unions.sample)

    spec before = @choices()
    odd = @wave<0>(next.even & ~rim.even, unions, live)
    proof after_wave(0, odd, before, @choices(), changed, next, start, from, live, unions.sample)
    next = Places { even: 0, odd: next.odd | (odd else return :dead_end) }
    changed.odd |= next.odd
    if next.odd & ~rim.odd == 0 { break }

    spec between = @choices()
    even = @wave<1>(next.odd & ~rim.odd, unions, live)
    proof after_wave(1, even, between, @choices(), changed, next, start, from, live, unions.sample)
    next = Places { even: even else return :dead_end, odd: 0 }
    changed.even |= next.even
    if next.even & ~rim.even == 0 { break }
  }

  (inside, on_rim) = (changed.without(rim), changed.within(rim))
  proof ends_spreading(@choices(), changed, next, start, from, live, unions.sample)
  :narrowed(inside, on_rim)
}

// Has each of the word's places narrow its neighbours. Returns those that shrank, or none at a dead
// end.
inline fn Window.wave<bytes, parity>(
  edit self,
  word: u64,
  unions: Unions<bytes>,
  live: ProofOnly<List<Bool>>,
) -> u64? {
  require word < 1 << end_bit
  proved require word < 1 << end_bit and is_fenced(@choices(), live) and can_go(word, parity, live)
  claim never panics
  claim is_wave(parity, word, result, (old self).choices(), @choices(), live, unions.sample)

  // Bits are counted from the first place inside the rim, so that no neighbour's is negative.
  first = side + 1 + parity
  var rest = word >> first_bit, shrunk = u64(0)
  spec start = @choices()
  proof starts_wave(parity, word, start, live, unions.sample)
  while rest != 0 {
    decreases rest
    invariant rest < 1 << inner_bits and shrunk < 1 << (inner_bits + neighbour_bits)
    invariant is_midway(parity, word, rest, shrunk, start, @choices(), live, unions.sample)

    spec before = @choices()
    spec waiting = rest
    bit = pop_bit(edit rest)
    sides = @narrow_neighbours(first + 2 * bit, unions)
    proof after_place(
      parity,
      word,
      waiting,
      rest,
      bit,
      sides,
      shrunk,
      start,
      before,
      @choices(),
      live,
      unions.sample,
    )
    shrunk |= (try sides) << bit
  }

  shrunk << parity
}

// Returns a bit for each neighbour that shrank, counted from the one above, or none at a dead end.
inline fn Window.narrow_neighbours<bytes>(edit self, place: Int, unions: Unions<bytes>) -> u64? {
  proved require side < place < places.count
  claim never panics
  claim if result is some(sides) { sides < 1 << neighbour_bits }
  claim is_step(place, result, (old self).choices(), @choices(), unions.sample)

  Around { right, below, left, above } = unions.around(@masks[place])
  proof step_by_lookup(place, @choices(), Around { right, below, left, above }, unions.sample)

  // A word has every second place, so it's `reach` bits from the one below to the one on the right,
  // one more to the one on the left, and `reach` again to the one above.
  var sides = try @shrink(place + side, below)
  sides = sides * (1 << reach) + try @shrink(place + 1, right)
  sides = sides * 2 + try @shrink(place - 1, left)
  sides = sides * (1 << reach) + try @shrink(place - side, above)
  sides
}

// Returns 1 if the place lost choices and 0 if not, which is too hard to predict to branch on. It
// returns none if it lost its last. The board's padding has none to lose.
inline fn Window.shrink(edit self, place: Int, lookup: Mask) -> u64? {
  proved require 0 <= place < room
  spec had = (old self).choices()[place]
  claim (result is none) == is_emptied(had, lookup)
  claim if result is some(bit) { bit <= 1 }
  claim if result is some(bit) {
    bit == loses(had, lookup)
      and @choices() == (old self).choices().with_item_at(place, had & lookup)
  }

  before = @masks[place].mask()
  after = before & lookup
  if after == 0 and before != 0 { return none }
  @masks[place].set(after)
  u64(after < before)
}
