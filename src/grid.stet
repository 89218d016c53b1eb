// A rectangle of patches. A sample is one, and so is a finished quilt.
import ./patch { Mask, Patch }

// The patches are in reading order.
pub data Grid { width: Size, height: Size, patches: List<Patch> }
  where width >= 1, height >= 1, patches.size == width * height

// The four sides of a square, each with the step to the neighbour there.
pub table Side | dx: Int | dy: Int {
  right        | 1       | 0
  below        | 0       | 1
  left         | -1      | 0
  above        | 0       | -1
}

// Returns none for a place that's off the grid.
pub fn Grid.get(self, x: Int, y: Int) -> Patch? {
  claim (result is not none) == (0 <= x < @width and 0 <= y < @height)
  claim if result is some(found) { found == @patches[y * @width + x] }

  if 0 <= x < @width and 0 <= y < @height { @patches[y * @width + x] } else { none }
}

// Whether the square at (x, y) is an `a` with a `b` on that side of it.
pub spec fn Grid.is_seam(self, x: Size, y: Size, a: Int, side: Side, b: Int) -> Bool {
  @get(x, y) is some(here)
    and here == a
    and @get(x + side.dx, y + side.dy) is some(next)
    and next == b
}

pub spec fn Grid.has_seam(self, a: Int, side: Side, b: Int) -> Bool {
  any y in 0..@height {
    any x in 0..@width { @is_seam(x, y, a, side, b) }
  }
}

pub spec fn Grid.seams_are_in(self, sample: Grid, side: Side) -> Bool {
  every a in 0..64 {
    every b in 0..64 {
      if @has_seam(a, side, b) { sample.has_seam(a, side, b) }
    }
  }
}

pub spec fn Grid.has_patch(self, kind: Int) -> Bool {
  any each_patch in @patches { each_patch == kind }
}

// It has only the sample's patches and seams.
pub spec fn Grid.is_in_style_of(self, sample: Grid) -> Bool {
  (every each_patch in @patches { sample.has_patch(each_patch) })
    and every side: Side { @seams_are_in(sample, side) }
}

pub simd fn Grid.patches_used(self) -> Mask {
  claim every bit in 0..64 { has_bit(result, bit) == @has_patch(bit) }

  var used: Mask = 0
  for each_patch in @patches { used = patch.with_patch(used, each_patch) }

  used
}

pub fn Grid.row(self, y: Int) -> [Patch] {
  require 0 <= y < @height

  @patches[y * @width..(y + 1) * @width]
}

// Passes `add` a line of names for each row, which can be read back as a sample.
pub fn Grid.write_letters<E>(self, add: fn([u8]) fails E) {
  var line = List.filled(@width + 1, u8('\n'))
  for y in 0..@height {
    patch.spell(@row(y), edit line[..@width])
    add(line)
  }
}
