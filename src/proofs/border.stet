// Why there's a quilt with a border just when the border meets itself, and a pattern fits inside
// it.
part of quilter

// Each seam is within the pattern, within the border, or between the two.
proof fn pattern_makes_quilt(pattern: Grid, quilt: Grid, plan: Plan, sample: Grid) {
  require plan.allows_pattern(pattern, sample), pattern.is_in_style_of(sample)
  require border_meets_itself(plan, sample)
  require plan.border?.surrounds(pattern, quilt) else (quilt == pattern)
  claim plan.is_met_by(quilt) and quilt.is_in_style_of(sample)

  around = plan.border else return

  // The border's patch is in one of the sample's seams, so it's in the sample.
  prove sample.has_seam(around.kind, :right, around.kind)
  prove every at in 0..quilt.patches.size { sample.has_patch(quilt.patches[at]) } by {
    around.reads_square(pattern, quilt, at % quilt.width, at / quilt.width)
  }

  prove every side: Side { quilt.seams_are_in(sample, side) } by {
    prove every y in 0..quilt.height {
      every x in 0..quilt.width {
        if quilt.get(x, y) is some(a) and quilt.get(x + side.dx, y + side.dy) is some(b) {
          sample.has_seam(a, side, b)
        }
      }
    } by {
      seams.seen_from_both_sides(sample)
      around.reads_square(pattern, quilt, x, y)
      around.reads_square(pattern, quilt, x + side.dx, y + side.dy)
      seam_is_in_sample(pattern, sample, x - around.depth, y - around.depth, side)
    }
  }
}

proof fn seam_is_in_sample(quilt: Grid, sample: Grid, x: Int, y: Int, side: Side) {
  require quilt.is_in_style_of(sample)
  claim if quilt.get(x, y) is some(a) and quilt.get(x + side.dx, y + side.dy) is some(b) {
    quilt.is_seam(x, y, a, side, b) and sample.has_seam(a, side, b)
  }
}

// What's inside the border of a quilt that meets the plan.
spec fn pattern_of(quilt: Grid, plan: Plan) -> Grid {
  opaque

  claim result.width == plan.width and result.height == plan.height

  patches = range_list(0, plan.width * plan.height).map(at => {
    (x, y) = (plan.depth() + at % plan.width, plan.depth() + at / plan.width)
    place = y * quilt.width + x
    if 0 <= place < quilt.patches.size { quilt.patches[place] } else { Patch(0) }
  })

  Grid { width: plan.width, height: plan.height, patches }
}

proof fn reads_pattern(quilt: Grid, plan: Plan, x: Int, y: Int) {
  require plan.is_met_by(quilt)
  claim if plan.layout().has_place(x, y) {
    pattern_of(quilt, plan).get(x, y) == quilt.get(plan.depth() + x, plan.depth() + y)
  }
}

// The pattern's seams, and those that it makes with the border, are all among the quilt's.
proof fn quilt_has_pattern(quilt: Grid, plan: Plan, sample: Grid) {
  require plan.is_met_by(quilt), quilt.is_in_style_of(sample)

  spec pattern = pattern_of(quilt, plan)
  claim plan.allows_pattern(pattern, sample) and pattern.is_in_style_of(sample)

  depth = plan.depth()
  prove every y in 0..plan.height {
    every x in 0..plan.width {
      pattern.get(x, y) is some(kind)
        and plan.allows(x, y, kind)
        and plan.border_allows(x, y, kind, sample)
    }
  } by {
    reads_pattern(quilt, plan, x, y)
    seam_is_in_sample(quilt, sample, depth + x, depth + y - 1, :below)
    seam_is_in_sample(quilt, sample, depth + x, depth + y + 1, :above)
    seam_is_in_sample(quilt, sample, depth + x - 1, depth + y, :right)
    seam_is_in_sample(quilt, sample, depth + x + 1, depth + y, :left)
  }

  prove every at in 0..pattern.patches.size { sample.has_patch(pattern.patches[at]) } by {
    reads_pattern(quilt, plan, at % plan.width, at / plan.width)
  }

  prove every side: Side { pattern.seams_are_in(sample, side) } by {
    prove every y in 0..plan.height {
      every x in 0..plan.width {
        if pattern.get(x, y) is some(a) and pattern.get(x + side.dx, y + side.dy) is some(b) {
          sample.has_seam(a, side, b)
        }
      }
    } by {
      reads_pattern(quilt, plan, x, y)
      reads_pattern(quilt, plan, x + side.dx, y + side.dy)
      seam_is_in_sample(quilt, sample, depth + x, depth + y, side)
    }
  }
}
