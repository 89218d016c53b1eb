// Sets of places in a window of 11 by 11 squares, as two words of bits.
//
// The places are in reading order. The side is odd, so even and odd places alternate as the squares
// of a chessboard do, and all of a place's neighbours are in the other word.

pub const reach = 5
pub const side = 2 * reach + 1

// Bit b of `even` is place 2b, and that of `odd` is the place after it.
pub data Places { even: u64, odd: u64 }

// A column or a row of the window, or the end of them.
pub type Line = Int where 0 <= it <= side

// The places in columns `left..right` of rows `top..bottom`.
pub data Part { left: Line, top: Line, right: Line, bottom: Line }

const left_of = before_each_line(:column)
const above = before_each_line(:row)

type Direction = column | row

fn before_each_line(direction: Direction) -> [Places; side + 1] {
  var before = [Places { even: 0, odd: 0 }; side + 1]
  for line in 0..=side {
    before[line] = select(
      place => line > match direction {
        :column => place % side
        :row => place / side
      }
    )
  }

  before
}

fn select(is_chosen: fn(Int) -> Bool) -> Places {
  var even: u64 = 0, odd: u64 = 0
  for bit in 0..64 {
    even |= u64(is_chosen(2 * bit)) << bit
    odd |= u64(is_chosen(2 * bit + 1)) << bit
  }

  Places { even, odd }
}

// Every bit, including the few that are past the last row.
pub fn Places.all() -> Places { select(_ => true) }

pub inline fn Places.of(part: Part) -> Places {
  columns = left_of[part.right].without(left_of[part.left])
  columns.within(above[part.bottom]).without(above[part.top])
}

pub inline fn Places.within(self, other: Places) -> Places {
  Places { even: @even & other.even, odd: @odd & other.odd }
}

pub inline fn Places.without(self, other: Places) -> Places {
  Places { even: @even & ~other.even, odd: @odd & ~other.odd }
}

pub inline fn Places.is_empty(self) -> Bool { @even | @odd == 0 }

pub inline fn Places.each(self, visit: fn(Int)) {
  each_bit(@even, bit => visit(2 * bit))
  each_bit(@odd, bit => visit(2 * bit + 1))
}

inline fn each_bit(bits: u64, visit: fn(Int)) {
  var rest = bits
  while rest != 0 {
    visit(rest.trailing_zeros())
    rest &= rest - 1
  }
}

test "a part has just the places in its rows and columns" (part: Part) {
  var listed = List<Int>()
  Places.of(part).each(place => listed.push(place))
  expect listed.sorted() == List.filled_by(side * side, place => place).filter(place => {
    part.left <= place % side < part.right and part.top <= place / side < part.bottom
  })
}
