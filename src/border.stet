// The plain border of --border, which surrounds the pattern.
import ./grid { Grid, Side }
import ./patch { Mask, Patch }
import ./seams

pub data Border { kind: Patch, depth: Size } where depth >= 1

// The patches that the sample has on that side of the border's.
pub fn Border.partners(self, side: Side, sample: Grid) -> Mask {
  seams.neighbours(sample, side)[@kind]
}

// Even the thinnest border has seams of its own, both across and down.
pub fn Border.can_meet_itself(self, sample: Grid) -> Bool {
  Side.all.all(side => patch.has(@partners(side, sample), @kind))
}

pub fn Border.surround(self, pattern: Grid) -> Grid {
  (width, height) = (pattern.width + 2 * @depth, pattern.height + 2 * @depth)
  var patches = List.filled(width * height, @kind)
  for y in 0..pattern.height {
    start = (y + @depth) * width + @depth
    patches[start..start + pattern.width].copy_from(pattern.row(y))
  }

  Grid { width, height, patches }
}

pub type Error = malformed | no_depth | not_in_sample(Patch) | too_large

pub Error is Shown {
  fn text(self) -> LogLine {
    match self {
      :malformed =>
        "--border takes one letter or digit, a comma and a number in plain digits, as in a,3"
      :no_depth => "--border has to be at least 1 square deep"
      :not_in_sample(kind) => "--border: patch {patch.name(kind)} is in none of the sample's rows"
      :too_large => "--border makes the quilt too large to be held in memory"
    }
  }
}

pub fn parse(text: Str, in_sample: Mask) -> Border {
  (name, some(digits)) = text.cut(',') else fail Error.malformed
  [letter] = name.char_list() else fail Error.malformed
  kind = patch.named(letter) else fail Error.malformed

  // A depth that's clamped is still too large for any quilt, and is refused as that.
  depth = digits.parse_size_clamped() else fail Error.malformed
  if depth == 0 { fail Error.no_depth }
  if not patch.has(in_sample, kind) { fail Error.not_in_sample(kind) }
  Border { kind, depth }
}
