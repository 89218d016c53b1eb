// The choices that a plan leaves each square, as masks of the palette's numbers.
import ./palette { Palette }
import ./patch { Mask }
import ./plan { Plan }

const anything: Mask = u64.max_value()

pub type Allowed { pub readonly plan: Plan, on_edge: Mask }

pub fn Allowed.new(take plan: Plan, palette: Palette) -> Allowed {
  on_edge = if plan.edge is some(edge) { palette.numbers_of(edge) } else { anything }
  Allowed { plan, on_edge }
}

pub fn Allowed.at(self, x: Size, y: Size) -> Mask {
  if @plan.is_on_edge(x, y) { @on_edge } else { anything }
}
