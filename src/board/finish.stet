// Reads the quilt off a board whose squares are all settled.
part of board

pub spec fn is_settled(choices: Mask, originals: [Patch]) -> Bool {
  choices.is_power_of_two() and choices.trailing_zeros() < originals.size
}

pub spec fn patch_of(choices: Mask, originals: [Patch]) -> Patch {
  originals.get(choices.trailing_zeros()) else 0
}

// Each square of the quilt is the patch that's left in that square of the board.
pub spec fn is_quilt_of(quilt: Grid, choices: [Mask], layout: Layout, originals: [Patch]) -> Bool {
  quilt.width == layout.width
    and quilt.height == layout.height
    and has_rows(quilt.patches, quilt.height, choices, layout, originals)
}

pub spec fn has_rows(
  patches: [Patch],
  rows: Int,
  choices: [Mask],
  layout: Layout,
  originals: [Patch],
) -> Bool {
  every y in 0..rows {
    every x in 0..layout.width {
      (at, square) = (y * layout.width + x, layout.square_at(x, y))
      0 <= at < patches.size
        and 0 <= square < choices.size
        and patches[at] == patch_of(choices[square], originals)
    }
  }
}

// Returns the quilt, once every square is down to one choice. Each bit stands for a patch of
// `originals`.
pub simd fn Board.into_quilt(take self, originals: [Patch]) -> Grid {
  spec layout = (old self).layout()
  spec choices = (old self).choices()
  proved require @width >= 1 and @height >= 1
  proved require every square in 0..choices.size {
    if layout.has(square) { is_settled(choices[square], originals) }
  }

  claim never panics
  claim is_quilt_of(result, choices, layout, originals)

  // The counts are dropped first. The quilt is as large, so that keeps it from adding to the peak.
  (width, height) = (@width, @height)
  masks = (take self).into_masks()
  var patches = List.filled(width * height, Patch(0))
  for y in 0..height {
    // The rows above this one have been read.
    invariant has_rows(patches, y, choices, layout, originals)

    start = margin + (y + 1) * (width + 1)
    spec before = patches
    proof finds_row(y, choices, layout, originals)
    read_row(masks[start..start + width], originals, edit patches[y * width..(y + 1) * width])
    proof adds_row(patches, before, y, start, choices, layout, originals)
  }

  Grid { width, height, patches }
}

inline fn read_row<bytes>(masks: [Packed<bytes>], originals: [Patch], edit row: [Patch]) {
  proved require row.size == masks.size
  proved require every stored in masks { is_settled(stored.mask(), originals) }
  claim never panics
  claim every x in 0..row.size { row[x] == patch_of(masks[x].mask(), originals) }

  for x, stored in masks {
    mask = stored.mask()
    if not mask.is_power_of_two() { panic("a square isn't settled") }
    row[x] = originals[mask.trailing_zeros()]
  }
}

fn Board.into_masks<bytes>(take self) -> List<Packed<bytes>> { take @masks }
