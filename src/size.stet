// The sizes that a quilt can be, and why any other is refused.
import ./border { Border }
import ./kept { Kept }
import ./layout { most_squares }

pub type Length = Int where 1 <= it, "has to be at least 1"

// Whether a list can be long enough for the board and its padding. Memory runs out well before it.
pub fn can_be_held(width: Length, height: Length) -> Bool {
  (i128(width) + 1) * (i128(height) + 2) <= most_squares
}

// The whole quilt has the same limit as its pattern.
pub fn can_hold_border(width: Length, height: Length, around: Border?) -> Bool {
  require can_be_held(width, height)

  Border { depth, .. } = around else return true
  can_be_held(width + 2 * depth, height + 2 * depth)
}

pub type Error = too_narrow(least: Size) | too_short(least: Size) | too_large | border_too_deep

pub Error is Shown {
  fn text(self) -> LogLine {
    match self {
      :too_narrow(least) => "--width is smaller than the kept file's, which is {least}"
      :too_short(least) => "--height is smaller than the kept file's, which is {least}"
      :too_large => "a quilt of that size can't be held in memory"
      :border_too_deep => "--border makes the quilt too large to be held in memory"
    }
  }
}

// Fails unless a pattern of this size has room for the kept file, and can be held with its border.
pub fn check(width: Length, height: Length, squares: Kept = Kept {}, around: Border? = none) {
  if width < squares.width { fail Error.too_narrow(squares.width) }
  if height < squares.height { fail Error.too_short(squares.height) }
  if not can_be_held(width, height) { fail Error.too_large }
  if not can_hold_border(width, height, around) { fail Error.border_too_deep }
}
