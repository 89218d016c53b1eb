// What a patch looks like: a shape of one fabric, sewn on a square of another.
import ./patch { Patch }

// Red, green and blue, as in #rrggbb.
pub type Colour = Int where 0 <= it <= 0xff_ffff

// Each is described as it lies before it's turned.
pub type Shape =
  | triangle  // the top left half
  | fan       // a quarter circle around the top left corner
  | diamond   // a square on its point
  | dot       // a circle in the middle
  | band      // a ribbon from top to bottom
  | bend      // a ribbon from the top to the left
  | stub      // a ribbon from the top, which ends in the middle
  | cross     // ribbons both ways

// Degrees clockwise.
pub type Turn = Int where it is 0 | 90 | 180 | 270

pub data Figure { shape: Shape, colour: Colour, turn: Turn }

pub data Look { ground: Colour, figure: Figure? = none }

pub fn parse_colour(text: Str) -> Colour? {
  digits = try text.strip_prefix("#")
  if digits.size != 6 { return none }
  Colour.of(try digits.parse_digits(16))
}

// The look of a patch that the sample doesn't describe. Each gets a plain fabric of its own, from
// four shades each of red, green and blue.
pub fn undescribed(patch: Patch) -> Look {
  shades = [0x30, 0x6c, 0xb0, 0xec]
  mix = (Int(patch) * 37 + 6) % 64  // An odd step visits every mix, and this one jumps far.
  Look { ground: shades[mix / 16] * 0x1_0000 + shades[mix / 4 % 4] * 0x100 + shades[mix % 4] }
}

expect parse_colour("#1d35Ff") == 0x1d35ff
expect parse_colour(each("1d35ff", "#fff", "#1d35ff0", "#+d35ff", "#1d35fg")) is none

test "patches that aren't described all look different" {
  expect Set.of(List.filled_by(patch.kinds, i => undescribed(Patch(i)).ground)).size == patch.kinds
}
