// The plain border of --border, which surrounds the pattern.
import ./grid { Grid, Side }
import ./layout { most_squares }
import ./patch { Mask, NotInSample, Patch }
import ./seams

pub data Border { kind: Patch, depth: Size } where depth >= 1

// The patches that the sample has on that side of the border's.
pub fn Border.partners(self, side: Side, sample: Grid) -> Mask {
  claim never panics
  claim every other in 0..64 {
    has_bit(result, other) == sample.has_seam(@kind, side, other)
  }

  seams.neighbours(sample, side)[@kind]
}

// Even the thinnest border has seams of its own, both across and down.
pub fn Border.can_meet_itself(self, sample: Grid) -> Bool {
  claim never panics
  claim result == every side: Side { sample.has_seam(@kind, side, @kind) }

  Side.all.all(side => patch.has(@partners(side, sample), @kind))
}

// Each square that's among the first or last `depth` rows or columns is the border's patch.
pub spec fn Border.frames(self, quilt: Grid) -> Bool {
  every y in 0..quilt.height {
    every x in 0..quilt.width {
      (@depth <= x < quilt.width - @depth and @depth <= y < quilt.height - @depth)
        or quilt.get(x, y) == @kind
    }
  }
}

// The quilt is that pattern with this border round it.
pub spec fn Border.surrounds(self, pattern: Grid, quilt: Grid) -> Bool {
  quilt.width == pattern.width + 2 * @depth
    and quilt.height == pattern.height + 2 * @depth
    and @frames(quilt)
    and every y in 0..pattern.height {
      every x in 0..pattern.width { quilt.get(@depth + x, @depth + y) == pattern.get(x, y) }
    }
}

pub proof fn Border.reads_square(self, pattern: Grid, quilt: Grid, x: Int, y: Int) {
  require @surrounds(pattern, quilt)
  claim if 0 <= x < quilt.width and 0 <= y < quilt.height {
    quilt.get(x, y) == (pattern.get(x - @depth, y - @depth) else @kind)
  }
}

pub fn Border.surround(self, pattern: Grid) -> Grid {
  proved require (pattern.width + 2 * @depth) * (pattern.height + 2 * @depth) <= most_squares
  claim never panics
  claim @surrounds(pattern, result)

  (width, height) = (pattern.width + 2 * @depth, pattern.height + 2 * @depth)
  var patches = List.filled(width * height, @kind)
  for y in 0..pattern.height {
    // The rows above this one have been copied, and all the rest is still the border's patch.
    invariant every v in 0..height {
      every u in 0..width {
        patches[v * width + u]
          == if @depth <= v < @depth + y and @depth <= u < width - @depth {
            pattern.patches[(v - @depth) * pattern.width + u - @depth]
          } else {
            @kind
          }
      }
    }

    start = (y + @depth) * width + @depth
    patches[start..start + pattern.width].copy_from(pattern.row(y))
  }

  Grid { width, height, patches }
}

pub type Error = malformed | no_depth | not_in_sample(NotInSample)

pub Error is Shown {
  fn text(self) -> LogLine {
    match self {
      :malformed =>
        "--border takes one letter or digit, a comma and a number in plain digits, as in a,3"
      :no_depth => "--border has to be at least 1 square deep"
      :not_in_sample(missing) => "--border: {missing}"
    }
  }
}

pub fn parse(text: Str, in_sample: Mask) -> Border {
  (name, some(digits)) = text.cut(',') else fail Error.malformed
  [letter] = name.char_list() else fail Error.malformed
  kind = patch.named(letter) else fail Error.malformed

  // A depth that's clamped is still too large for any quilt, and is refused as that.
  depth = digits.parse_size_clamped() else fail Error.malformed
  if depth == 0 { fail Error.no_depth }
  patch.check_in_sample(kind, in_sample) catch missing { fail Error.not_in_sample(missing) }
  Border { kind, depth }
}
