// Learns which patches meet along each seam of a sample.
import ./grid { Grid, Side }
import ./patch { Mask }

// For each bit of a mask, the patches that may lie on one side of that patch.
pub type Neighbours = [Mask; 64]

pub fn neighbours(sample: Grid, side: Side) -> Neighbours {
  claim every a in 0..64 {
    every b in 0..64 { has_bit(result[a], b) == sample.has_seam(a, side, b) }
  }

  var found: Neighbours = [0; 64]
  for y in 0..sample.height {
    invariant every a in 0..64 {
      every b in 0..64 {
        has_bit(found[a], b) == any v in 0..y {
          any u in 0..sample.width { sample.is_seam(u, v, a, side, b) }
        }
      }
    }

    spec before = found
    for x in 0..sample.width {
      invariant every a in 0..64 {
        every b in 0..64 {
          has_bit(found[a], b)
            == (has_bit(before[a], b) or any u in 0..x { sample.is_seam(u, y, a, side, b) })
        }
      }

      if sample.get(x, y) is some(here) and sample.get(x + side.dx, y + side.dy) is some(next) {
        found[here] = patch.with_patch(found[here], next)
      }
    }
  }

  found
}

// Whether every seam of the quilt is in the sample.
pub fn all_in_sample(quilt: Grid, sample: Grid) -> Bool {
  claim result == every side: Side { quilt.seams_are_in(sample, side) }

  side_in_sample(quilt, sample, :right)
    and side_in_sample(quilt, sample, :below)
    and side_in_sample(quilt, sample, :left)
    and side_in_sample(quilt, sample, :above)
}

fn side_in_sample(quilt: Grid, sample: Grid, side: Side) -> Bool {
  claim result == quilt.seams_are_in(sample, side)

  used = neighbours(quilt, side)
  allowed = neighbours(sample, side)
  for a in 0..64 {
    for b in 0..64 {
      if patch.has(used[a], b) and not patch.has(allowed[a], b) { return false }
    }
  }

  true
}
