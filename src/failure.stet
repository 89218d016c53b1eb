// Why there's no quilt: how each reason is found, and what a quilter is told.
part proofs/failure

import ./allowed { Allowed }
import ./board { has_no_board }
import ./clash
import ./culprit { Culprit }
import ./grid { Grid, Side }
import ./misfit
import ./patch { Patch }
import ./plan { Plan }
import ./unions { Unions }

pub type Failure =
  | impossible                  // No quilt that meets the plan has only the sample's seams.
  | kept_square(Culprit)        // There's none, and this kept square is why.
  | bad_border(Patch)           // There's none of any size with a border of this patch.
  | dead_end(x: Size, y: Size)  // The search gave up here. Another seed may do better.

pub fn Failure.message(self, plan: Plan) -> LogLine {
  match self {
    :impossible if plan.allows_anything() =>
      "no quilt of that size can be made from this sample's seams"
    :impossible if plan.border is not none => "no quilt of that size can be made from this sample's seams, with that --border and any kept squares or edge; the seams within and beside a border have to be in the sample too"
    :impossible => "no quilt of that size can be made from this sample's seams, with the kept squares or edge that you asked for"
    :kept_square(found) => "{found}"
    :bad_border(kind) => "there's no quilt, because patch {patch.name(kind)} can't be a border: a border's seams have to be in the sample, which never has that patch both beside and below itself"
    :dead_end(x, y) =>
      "gave up at a dead end near row {y + 1}, column {x + 1}; try another --seed or more --retries"
  }
}

// No quilt that meets the plan has only the sample's patches and seams.
pub spec fn is_impossible(plan: Plan, sample: Grid) -> Bool {
  every quilt: Grid {
    if plan.is_met_by(quilt) { not quilt.is_in_style_of(sample) }
  }
}

pub spec fn border_meets_itself(plan: Plan, sample: Grid) -> Bool {
  around = plan.border else return true
  every side: Side { sample.has_seam(around.kind, side, around.kind) }
}

// Returns the first reason that needs no board, if there is one. Those come before all others.
pub fn at_a_glance(plan: Plan, sample: Grid) -> Failure? {
  claim never panics
  claim if result is not none { is_impossible(plan, sample) }

  if clash.first(plan, sample) is some(found) {
    proof clash_rules_out_quilts(found, plan, sample)
    return :kept_square(found)
  }

  if plan.border is some(border) and not border.can_meet_itself(sample) {
    proof border_rules_out_quilts(plan, sample)
    return :bad_border(border.kind)
  }

  none
}

// It names the kept square that's in the way, or else there's no board even with nothing kept.
pub spec fn Failure.explains_no_board(self, allowed: Allowed, sample: Grid) -> Bool {
  has_no_board(allowed, sample) and match self {
    :kept_square(found) => misfit.is_first(found, allowed, sample)
    :impossible => has_no_board(allowed.keeping_first(0), sample)
    :bad_border(_) | :dead_end(_, _) => false
  }
}

// Returns the reason that crossing off left some square with nothing, before any pick was made.
pub fn of_no_board<bytes>(allowed: Allowed, unions: Unions<bytes>) -> Failure {
  proved require has_no_board(allowed, unions.sample)
  claim never panics
  claim result.explains_no_board(allowed, unions.sample)

  found = misfit.first(allowed, unions) else return :impossible
  :kept_square(found)
}
