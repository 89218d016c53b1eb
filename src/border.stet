// The plain border of --border, which surrounds the pattern.
import ./grid { Grid, Side }
import ./patch { Mask, Patch }
import ./seams

pub data Border { kind: Patch, depth: Size } where depth >= 1

// The patches that the sample has on that side of the border's.
pub fn Border.partners(self, side: Side, sample: Grid) -> Mask {
  seams.neighbours(sample, side)[@kind]
}

// Even the thinnest border has seams of its own, both across and down.
pub fn Border.can_meet_itself(self, sample: Grid) -> Bool {
  Side.all.all(side => patch.has(@partners(side, sample), @kind))
}

pub fn Border.surround(self, pattern: Grid) -> Grid {
  (width, height) = (pattern.width + 2 * @depth, pattern.height + 2 * @depth)
  var patches = List.filled(width * height, @kind)
  for y in 0..pattern.height {
    start = (y + @depth) * width + @depth
    patches[start..start + pattern.width].copy_from(pattern.row(y))
  }

  Grid { width, height, patches }
}
