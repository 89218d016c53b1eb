// Why a clash, or a patch that can't be a border, rules out every quilt.
part of failure

// A quilt with that kept square would break the edge too, or have the same seam.
proof fn clash_rules_out_quilts(found: Culprit, plan: Plan, sample: Grid) {
  require clash.is_clash(found.reason, found.x, found.y, plan, sample)
  claim is_impossible(plan, sample)

  (x, y) = (plan.depth() + plan.kept_left() + found.x, plan.depth() + plan.kept_top() + found.y)
  prove every quilt: Grid {
    if plan.is_met_by(quilt) { not quilt.is_in_style_of(sample) }
  } by {
    if plan.is_met_by(quilt) {
      prove quilt.get(x, y) == plan.kept.get(found.x, found.y)
      if found.reason is :lacks_seam(kind, side, next) {
        prove quilt.get(x + side.dx, y + side.dy) == next
      }
    }
  }
}

// The top left corner has more of the border both beside and below it.
proof fn border_rules_out_quilts(plan: Plan, sample: Grid) {
  require not border_meets_itself(plan, sample)
  claim is_impossible(plan, sample)

  kind = plan.border?.kind else return
  prove every quilt: Grid {
    if plan.is_met_by(quilt) { not quilt.is_in_style_of(sample) }
  } by {
    if plan.is_met_by(quilt) {
      prove quilt.is_seam(0, 0, kind, :right, kind) and quilt.is_seam(1, 0, kind, :left, kind)
      prove quilt.is_seam(0, 0, kind, :below, kind) and quilt.is_seam(0, 1, kind, :above, kind)
    }
  }
}
