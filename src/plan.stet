// What a quilter asks for.
import ./border { Border }
import ./grid { Grid }
import ./kept { Kept }
import ./layout { Layout }
import ./patch { Mask, Patch }
import ./size { Length, can_be_held, can_hold_border }

pub const default_retries = 1000

// Its size, columns and rows are those of the pattern, which is the quilt without its border.
pub data Plan {
  width: Length,
  height: Length,
  seed: u64,
  retries: Size = default_retries,  // how many times each block of the quilt may be unpicked
  edge: Mask? = none,  // the only patches that the first and last rows and columns may have
  kept: Kept = Kept {},
  border: Border? = none,
}
  where can_be_held(width, height),
    kept.width <= width,
    kept.height <= height,
    can_hold_border(width, height, border)

pub spec fn Plan.layout(self) -> Layout { Layout { width: @width, height: @height } }

// Whether it leaves every square to the search.
pub inline fn Plan.allows_anything(self) -> Bool {
  @edge is none and @kept.height == 0 and @border is none
}

// The same plan, with dots for all but the first `count` squares of its kept file.
pub fn Plan.keeping_first(self, count: Size) -> Plan { Plan { ..self, kept: @kept.first(count) } }

// The kept file is in the middle, with any odd spare column on the right, or row at the bottom.
pub fn Plan.kept_left(self) -> Size { (@width - @kept.width) / 2 }
pub fn Plan.kept_top(self) -> Size { (@height - @kept.height) / 2 }

pub fn Plan.is_on_edge(self, x: Size, y: Size) -> Bool {
  x == 0 or y == 0 or x == @width - 1 or y == @height - 1
}

pub spec fn Plan.edge_allows(self, x: Int, y: Int, kind: Patch) -> Bool {
  edge = @edge else return true
  has_bit(edge, kind) or (0 < x < @width - 1 and 0 < y < @height - 1)
}

// Whether the pattern may have that patch at this column and row, whatever is beside it.
pub spec fn Plan.allows(self, x: Size, y: Size, kind: Patch) -> Bool {
  wanted = @kept.get(x - (@width - @kept.width) / 2, y - (@height - @kept.height) / 2)
  (wanted is none or wanted == kind) and @edge_allows(x, y, kind)
}

// Whether the sample has each seam that this patch would make with the border, if it lay here.
pub spec fn Plan.border_allows(self, x: Size, y: Size, kind: Patch, sample: Grid) -> Bool {
  around = @border else return true
  (y > 0 or sample.has_seam(around.kind, :below, kind))
    and (y < @height - 1 or sample.has_seam(around.kind, :above, kind))
    and (x > 0 or sample.has_seam(around.kind, :right, kind))
    and (x < @width - 1 or sample.has_seam(around.kind, :left, kind))
}

// The pattern has the size, the kept squares and the edge that were asked for, and fits any border.
pub spec fn Plan.allows_pattern(self, pattern: Grid, sample: Grid) -> Bool {
  opaque
  pattern.width == @width and pattern.height == @height and every y in 0..@height {
    every x in 0..@width {
      pattern.get(x, y) is some(kind) and @allows(x, y, kind) and @border_allows(x, y, kind, sample)
    }
  }
}

pub spec fn Plan.depth(self) -> Size { @border?.depth else 0 }

// The quilt has the size, the border, the kept squares and the edge that were asked for.
pub spec fn Plan.is_met_by(self, quilt: Grid) -> Bool {
  opaque
  quilt.width == @width + 2 * @depth()
    and quilt.height == @height + 2 * @depth()
    and (@border?.frames(quilt) else true)
    and every y in 0..@height {
      every x in 0..@width {
        quilt.get(@depth() + x, @depth() + y) is some(kind) and @allows(x, y, kind)
      }
    }
}
