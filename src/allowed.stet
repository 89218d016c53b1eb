// The choices that a plan leaves each square, as masks of the palette's numbers.
import ./palette { Palette }
import ./patch { Mask, Patch }
import ./plan { Plan }

const anything: Mask = u64.max_value()

pub type Allowed {
  pub readonly plan: Plan,
  on_edge: Mask,
  if_kept: [Mask; patch.kinds],  // for a square that's kept as each patch
}

pub fn Allowed.new(take plan: Plan, palette: Palette) -> Allowed {
  on_edge = if plan.edge is some(edge) { palette.numbers_of(edge) } else { anything }
  var if_kept = [Mask(0); patch.kinds]
  for kind in 0..patch.kinds { if_kept[kind] = palette.numbers_of(patch.only(Patch(kind))) }

  Allowed { plan, on_edge, if_kept }
}

pub fn Allowed.at(self, x: Size, y: Size) -> Mask {
  choices = if @plan.is_on_edge(x, y) { @on_edge } else { anything }
  kind = @plan.kept.get(x - @plan.kept_left(), y - @plan.kept_top()) else return choices
  choices & @if_kept[kind]
}
