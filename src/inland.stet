// Works out the choices that are left to the squares in the middle of a quilt, far from its edges.
// They're the same for each of those squares, so a board can fill them in without spreading them.
part proofs/inland

import ./fitting { fits, is_narrowing, is_stable, is_stable_at, is_subset, neighbour }
import ./grid { Grid, Side }
import ./layout { Layout }
import ./packed { Packed, can_hold }
import ./patch { Mask }
import ./unions { Around, Unions, is_around }

// The patches that can have others of them on every side. They're all that a square can be if it
// has `depth` or more squares between it and each edge of the quilt.
pub data Inland { choices: Mask, depth: Size }

// The inland choices fit beside each other, and no square that deep can have any other.
pub spec fn Inland.is_right(self, every_patch: Mask, layout: Layout, sample: Grid) -> Bool {
  opaque
  is_subset(@choices, every_patch)
    and (@depth > 0 or @choices == every_patch)
    and (every side: Side { fits(@choices, side, @choices, sample) })
    and is_all_inland(@choices, @depth, every_patch, layout, sample)
}

pub fn Inland.of<bytes>(
  every_patch: Mask,
  unions: Unions<bytes>,
  layout: ProofOnly<Layout>,
) -> Inland {
  proved require can_hold<bytes>(every_patch) and every_patch != 0
  claim never panics
  claim result.choices <= every_patch
  claim result.is_right(every_patch, layout, unions.sample)

  var inland = every_patch, depth: Size = 0
  loop {
    decreases inland
    invariant inland <= every_patch and is_subset(inland, every_patch)
    invariant depth > 0 or inland == every_patch
    invariant depth + inland.count_ones() <= 64

    // However crossing off ends, a square at this depth has no other choices.
    invariant is_all_inland(inland, depth, every_patch, layout, unions.sample)

    Around { right, below, left, above } = unions.around(Packed.of<bytes>(inland))
    fewer = inland & right & below & left & above
    proof one_deeper(
      inland,
      fewer,
      Around { right, below, left, above },
      depth,
      every_patch,
      layout,
      unions.sample,
    )
    proof fitting.subset_counts_less(fewer, inland)
    if fewer == inland { return Inland { choices: inland, depth } }
    (inland, depth) = (fewer, depth + 1)
  }
}
