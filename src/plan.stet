// What a quilter asks for.
import ./grid { Grid }
import ./layout { Layout }
import ./patch { Mask, Patch }

pub type Length = Int where 1 <= it, "has to be at least 1"

pub const default_retries = 1000

pub data Plan {
  width: Length,
  height: Length,
  seed: u64,
  retries: Size = default_retries,  // how many times each block of the quilt may be unpicked
  edge: Mask? = none,  // the only patches that the first and last rows and columns may have
} where can_be_held(width, height)

// Whether a list can be long enough for the board and its border. Memory runs out well before that.
pub fn can_be_held(width: Length, height: Length) -> Bool {
  (i128(width) + 1) * (i128(height) + 2) <= 1 << 48
}

pub spec fn Plan.layout(self) -> Layout { Layout { width: @width, height: @height } }

// Whether it leaves every square to the search.
pub inline fn Plan.allows_anything(self) -> Bool { @edge is none }

pub fn Plan.is_on_edge(self, x: Size, y: Size) -> Bool {
  x == 0 or y == 0 or x == @width - 1 or y == @height - 1
}

// Whether the quilt may have that patch at this column and row, whatever is beside it.
pub spec fn Plan.allows(self, x: Int, y: Int, kind: Patch) -> Bool {
  edge = @edge else return true
  has_bit(edge, kind) or (0 < x < @width - 1 and 0 < y < @height - 1)
}

// The quilt has the size and the edge that were asked for.
pub spec fn Plan.is_met_by(self, quilt: Grid) -> Bool {
  quilt.width == @width and quilt.height == @height and every y in 0..@height {
    every x in 0..@width { quilt.get(x, y) is some(kind) and @allows(x, y, kind) }
  }
}
