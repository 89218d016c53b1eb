// Learns which patches meet along each seam of a sample.
import ./grid { Grid, Side }
import ./patch { Mask, Patch }

// For each bit of a mask, the patches that may lie on one side of that patch.
pub type Neighbours = [Mask; 64]

pub fn neighbours(sample: Grid, side: Side) -> Neighbours {
  claim every a in 0..64 {
    every b in 0..64 { has_bit(result[a], b) == sample.has_seam(a, side, b) }
  }

  var found: Neighbours = [0; 64]
  for y in 0..sample.height {
    invariant every a in 0..64 {
      every b in 0..64 {
        has_bit(found[a], b) == any v in 0..y {
          any u in 0..sample.width { sample.is_seam(u, v, a, side, b) }
        }
      }
    }

    spec before = found
    for x in 0..sample.width {
      invariant every a in 0..64 {
        every b in 0..64 {
          has_bit(found[a], b)
            == (has_bit(before[a], b) or any u in 0..x { sample.is_seam(u, y, a, side, b) })
        }
      }

      if sample.get(x, y) is some(here) and sample.get(x + side.dx, y + side.dy) is some(next) {
        found[here] = patch.with_patch(found[here], next)
      }
    }
  }

  found
}

// Whether every seam of the quilt is in the sample. A seam on one square's left or top is on
// another's right or bottom, so those two sides cover them all.
pub fn all_in_sample(quilt: Grid, sample: Grid) -> Bool {
  tested claim result == every side: Side { quilt.seams_are_in(sample, side) }

  right = neighbours(sample, :right)
  below = neighbours(sample, :below)
  for y in 0..quilt.height {
    row = quilt.row(y)
    if not all_meet(row[..row.size - 1], row[1..], right) { return false }
    if y + 1 < quilt.height and not all_meet(row, quilt.row(y + 1), below) { return false }
  }

  true
}

// Whether each of the second patches may lie beside the first one that's in the same place.
fn all_meet(firsts: [Patch], seconds: [Patch], allowed: Neighbours) -> Bool {
  require firsts.size == seconds.size

  for at, first in firsts {
    if not patch.has(allowed[first], seconds[at]) { return false }
  }

  true
}
