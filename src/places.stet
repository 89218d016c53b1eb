// Sets of places in a window of 11 by 11 squares, as two words of bits.
//
// The places are in reading order. The side is odd, so even and odd places alternate as the squares
// of a chessboard do, and all of a place's neighbours are in the other word.

// A window has this many squares each way from its center. Any more wouldn't fit in two words.
pub const reach = 5
pub const side = 2 * reach + 1
pub const count = side * side

// The two words have a bit for each of this many places, so the last few are past the window.
pub const capacity = 2 * 64

// Bit b of `even` is place 2b, and that of `odd` is the place after it.
pub data Places { even: u64, odd: u64 }

// Whether a word has this place, if its bits stand for every second place from `first` on.
pub spec fn has_place(word: u64, first: Int, place: Int) -> Bool {
  place >= first and (place - first) % 2 == 0 and has_bit(word, (place - first) / 2)
}

pub spec fn Places.has(self, place: Int) -> Bool {
  has_place(@even, 0, place) or has_place(@odd, 1, place)
}

// A column or a row of the window, or the end of them.
pub type Line = Int where 0 <= it <= side

// The places in columns `left..right` of rows `top..bottom`.
pub data Part { left: Line, top: Line, right: Line, bottom: Line }

pub spec fn Part.has(self, place: Int) -> Bool {
  place >= 0 and @left <= place % side < @right and @top <= place / side < @bottom
}

const left_of = before_each_line(:column)
const above = before_each_line(:row)

type Direction = column | row

fn before_each_line(direction: Direction) -> [Places; side + 1] {
  var before = [Places { even: 0, odd: 0 }; side + 1]
  for line in 0..=side {
    before[line] = select(
      place => line > match direction {
        :column => place % side
        :row => place / side
      }
    )
  }

  before
}

fn select(is_chosen: fn(Int) -> Bool) -> Places {
  var even: u64 = 0, odd: u64 = 0
  for bit in 0..64 {
    even |= u64(is_chosen(2 * bit)) << bit
    odd |= u64(is_chosen(2 * bit + 1)) << bit
  }

  Places { even, odd }
}

// Every bit, including the few that are past the last row.
pub fn Places.all() -> Places { select(_ => true) }

pub inline fn Places.of(part: Part) -> Places {
  claim every place in 0..capacity { result.has(place) == part.has(place) }

  prove every place in 0..capacity {
    left_of[part.left].has(place) == (place % side < part.left)
  } by bits

  prove every place in 0..capacity {
    left_of[part.right].has(place) == (place % side < part.right)
  } by bits

  prove every place in 0..capacity {
    above[part.top].has(place) == (place / side < part.top)
  } by bits

  prove every place in 0..capacity {
    above[part.bottom].has(place) == (place / side < part.bottom)
  } by bits

  columns = left_of[part.right].without(left_of[part.left])
  columns.within(above[part.bottom]).without(above[part.top])
}

pub inline fn Places.within(self, other: Places) -> Places {
  claim every place in 0..capacity {
    result.has(place) == (@has(place) and other.has(place))
  } by bits

  Places { even: @even & other.even, odd: @odd & other.odd }
}

pub inline fn Places.without(self, other: Places) -> Places {
  claim every place in 0..capacity {
    result.has(place) == (@has(place) and not other.has(place))
  } by bits

  Places { even: @even & ~other.even, odd: @odd & ~other.odd }
}

pub spec fn Places.joined(self, other: Places) -> Places {
  opaque

  claim every place: Int { result.has(place) == (@has(place) or other.has(place)) } by bits

  Places { even: @even | other.even, odd: @odd | other.odd }
}

pub inline fn Places.is_empty(self) -> Bool {
  claim result == every place in 0..capacity { not @has(place) } by bits

  @even | @odd == 0
}

// Takes out one of the places, the even ones first.
pub inline fn Places.pop(edit self) -> Int? {
  claim if result is some(popped) { 0 <= popped < capacity and (old self).has(popped) }
  claim every place in 0..capacity { @has(place) == ((old self).has(place) and result != place) }
  claim if result is none {
    @is_empty()
  } else {
    @even < old @even or (@even == old @even and @odd < old @odd)
  }

  if @even != 0 { return 2 * pop_bit(edit @even) }
  if @odd != 0 { return 2 * pop_bit(edit @odd) + 1 }
  none
}

// Clears the lowest bit that's set, and returns which it was.
pub inline fn pop_bit(edit word: u64) -> Int {
  require word != 0
  claim 0 <= result < 64 and has_bit(old word, result) and word < old word
  claim every bit in 0..result { not has_bit(old word, bit) }
  claim every bit in 0..64 {
    has_bit(word, bit) == (has_bit(old word, bit) and bit != result)
  } by bits

  bit = word.trailing_zeros()
  word &= word - 1
  bit
}

test "a part has just the places in its rows and columns" (part: Part) {
  var listed = List<Int>(), rest = Places.of(part)
  while rest.pop() is some(place) { listed.push(place) }
  expect listed.sorted() == List.filled_by(count, place => place).filter(place => {
    part.left <= place % side < part.right and part.top <= place / side < part.bottom
  })
}
