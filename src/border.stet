// The plain border of --border, which surrounds the pattern.
import ./grid { Grid }
import ./patch { Patch }

pub data Border { kind: Patch, depth: Size } where depth >= 1

pub fn Border.surround(self, pattern: Grid) -> Grid {
  (width, height) = (pattern.width + 2 * @depth, pattern.height + 2 * @depth)
  var patches = List.filled(width * height, @kind)
  for y in 0..pattern.height {
    start = (y + @depth) * width + @depth
    patches[start..start + pattern.width].copy_from(pattern.row(y))
  }

  Grid { width, height, patches }
}
