// Learns which patches meet along each seam of a sample.
import ./grid { Grid, Side }
import ./patch { Mask }

// For each bit of a mask, the patches that may lie on one side of that patch.
pub type Neighbours = [Mask; 64]

pub fn neighbours(sample: Grid, side: Side) -> Neighbours {
  claim every a in 0..64 {
    every b in 0..64 { has_bit(result[a], b) == sample.has_seam(a, side, b) }
  }

  var found: Neighbours = [0; 64]
  for y in 0..sample.height {
    invariant every a in 0..64 {
      every b in 0..64 {
        has_bit(found[a], b) == any v in 0..y {
          any u in 0..sample.width { sample.is_seam(u, v, a, side, b) }
        }
      }
    }

    spec before = found
    for x in 0..sample.width {
      invariant every a in 0..64 {
        every b in 0..64 {
          has_bit(found[a], b)
            == (has_bit(before[a], b) or any u in 0..x { sample.is_seam(u, y, a, side, b) })
        }
      }

      if sample.get(x, y) is some(here) and sample.get(x + side.dx, y + side.dy) is some(next) {
        found[here] = patch.with_patch(found[here], next)
      }
    }
  }

  found
}

// Whether every seam of the quilt is in the sample.
pub fn all_in_sample(quilt: Grid, sample: Grid) -> Bool {
  claim never panics
  claim result == every side: Side { quilt.seams_are_in(sample, side) }

  // A seam on one square's left or top is on another's right or bottom.
  proof seen_from_both_sides(quilt)
  proof seen_from_both_sides(sample)
  side_in_sample(quilt, sample, :right) and side_in_sample(quilt, sample, :below)
}

fn side_in_sample(quilt: Grid, sample: Grid, side: Side) -> Bool {
  require side is :right | :below
  claim result == quilt.seams_are_in(sample, side)

  known = neighbours(sample, side)
  for y in 0..quilt.height - side.dy {
    invariant every v in 0..y { has_only_known(quilt, v, side, known) }

    if not row_is_known(quilt, y, side, known) { return false }
  }

  true
}

spec fn has_only_known(quilt: Grid, y: Size, side: Side, known: Neighbours) -> Bool {
  every x in 0..quilt.width {
    if quilt.get(x, y) is some(here) and quilt.get(x + side.dx, y + side.dy) is some(next) {
      has_bit(known[here], next)
    }
  }
}

fn row_is_known(quilt: Grid, y: Size, side: Side, known: Neighbours) -> Bool {
  require side is :right | :below, y + side.dy < quilt.height
  claim result == has_only_known(quilt, y, side, known)

  (row, next_row) = (quilt.row(y), quilt.row(y + side.dy)[side.dx..])
  for x, next in next_row {
    if not patch.has(known[row[x]], next) { return false }
  }

  true
}

pub proof fn seen_from_both_sides(grid: Grid) {
  claim every a in 0..64 {
    every b in 0..64 {
      grid.has_seam(a, :left, b) == grid.has_seam(b, :right, a)
        and grid.has_seam(a, :above, b) == grid.has_seam(b, :below, a)
    }
  }
}
