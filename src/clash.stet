// Finds a kept square that rules out every quilt, because it breaks the edge or makes a seam that
// the sample lacks with a kept neighbour. Columns and rows here are the kept file's.
import ./culprit { Culprit, Reason }
import ./grid { Grid, Side }
import ./patch
import ./plan { Plan }
import ./seams { Neighbours }

// The square clashes, for that reason.
pub spec fn is_clash(reason: Reason, x: Size, y: Size, plan: Plan, sample: Grid) -> Bool {
  match reason {
    :breaks_edge(kind) => plan.kept.get(x, y) == kind
      and not plan.edge_allows(plan.kept_left() + x, plan.kept_top() + y, kind)
    :lacks_seam(kind, side, next) => plan.kept.get(x, y) == kind
      and plan.kept.get(x + side.dx, y + side.dy) == next
      and not sample.has_seam(kind, side, next)
    :misfit => false
  }
}

pub spec fn is_clear(x: Size, y: Size, plan: Plan, sample: Grid) -> Bool {
  opaque
  every reason: Reason { not is_clash(reason, x, y, plan, sample) }
}

pub spec fn is_all_clear(plan: Plan, sample: Grid) -> Bool {
  every y in 0..plan.kept.height {
    every x in 0..plan.kept.width { is_clear(x, y, plan, sample) }
  }
}

// It clashes for the reason that it gives, and no square before it in reading order clashes.
pub spec fn is_first(found: Culprit, plan: Plan, sample: Grid) -> Bool {
  is_clash(found.reason, found.x, found.y, plan, sample) and every y in 0..plan.kept.height {
    every x in 0..plan.kept.width {
      if y < found.y or (y == found.y and x < found.x) { is_clear(x, y, plan, sample) }
    }
  }
}

pub fn first(plan: Plan, sample: Grid) -> Culprit? {
  claim never panics
  claim if result is some(found) {
    is_first(found, plan, sample)
  } else {
    is_all_clear(plan, sample)
  }

  if plan.kept.height == 0 { return none }
  partners = [
    seams.neighbours(sample, :right),
    seams.neighbours(sample, :below),
    seams.neighbours(sample, :left),
    seams.neighbours(sample, :above),
  ]
  for y in 0..plan.kept.height {
    for x in 0..plan.kept.width {
      if reason_at(x, y, plan, partners, proof_only(sample)) is some(reason) {
        return Culprit { x, y, reason }
      }
    }
  }

  none
}

// `partners` has the sample's neighbours for each side.
fn reason_at(
  x: Size,
  y: Size,
  plan: Plan,
  partners: [Neighbours; 4],
  sample: ProofOnly<Grid>,
) -> Reason? {
  proved require every side: Side {
    every a in 0..64 {
      every b in 0..64 {
        has_bit(partners[Int(side)][a], b) == sample.has_seam(a, side, b)
      }
    }
  }

  claim never panics
  claim if result is some(reason) {
    is_clash(reason, x, y, plan, sample)
  } else {
    is_clear(x, y, plan, sample)
  }

  kind = try plan.kept.get(x, y)
  if plan.edge is some(edge)
      and plan.is_on_edge(plan.kept_left() + x, plan.kept_top() + y)
      and not patch.has(edge, kind) {
    return :breaks_edge(kind)
  }

  for side in Side.all {
    next = plan.kept.get(x + side.dx, y + side.dy) else continue
    if not patch.has(partners[Int(side)][kind], next) { return :lacks_seam(kind, side, next) }
  }

  none
}
