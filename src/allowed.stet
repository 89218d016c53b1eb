// The choices that a plan leaves each square, as masks of the palette's numbers.
import ./fitting { is_narrowing, is_subset }
import ./grid { Grid, Side }
import ./palette { Palette }
import ./patch { Mask, Patch }
import ./plan { Plan }

const anything: Mask = u64.max_value()

pub type Allowed {
  pub readonly plan: Plan,
  // These are for the pattern's first and last rows and columns.
  top: Mask,
  bottom: Mask,
  left: Mask,
  right: Mask,
  if_kept: [Mask; patch.kinds],  // for a square that's kept as each patch
}
  claim if @plan.allows_anything() { [@top, @bottom, @left, @right] == [anything; 4] }

pub fn Allowed.new(take plan: Plan, palette: Palette, sample: Grid) -> Allowed {
  claim never panics
  claim result.plan == old plan and result.is_for(palette, sample)
  claim every count: Size { result.keeping_first(count).is_for(palette, sample) }

  var if_kept = [Mask(0); patch.kinds]
  for kind in 0..patch.kinds {
    invariant every earlier in 0..kind {
      every number, original in palette.originals {
        has_bit(if_kept[earlier], number) == (original == earlier)
      }
    }

    if_kept[kind] = palette.numbers_of(patch.only(Patch(kind)))
  }

  top = along_edge(:below, plan, palette, sample)
  bottom = along_edge(:above, plan, palette, sample)
  left = along_edge(:right, plan, palette, sample)
  right = along_edge(:left, plan, palette, sample)
  Allowed { plan, top, bottom, left, right, if_kept }
}

// The choices along one edge of the pattern. `inward` is the way from that edge to the middle.
fn along_edge(inward: Side, plan: Plan, palette: Palette, sample: Grid) -> Mask {
  choices = if plan.edge is some(edge) { palette.numbers_of(edge) } else { anything }
  border = plan.border else return choices
  choices & palette.numbers_of(border.partners(inward, sample))
}

pub fn Allowed.keeping_first(self, count: Size) -> Allowed {
  claim never panics

  Allowed { ..self, plan: @plan.keeping_first(count) }
}

pub fn Allowed.at(self, x: Size, y: Size) -> Mask {
  claim never panics

  var choices = anything
  if y == 0 { choices &= @top }
  if y == @plan.height - 1 { choices &= @bottom }
  if x == 0 { choices &= @left }
  if x == @plan.width - 1 { choices &= @right }
  kind = @plan.kept.get(x - @plan.kept_left(), y - @plan.kept_top()) else return choices
  choices & @if_kept[kind]
}

// A square's mask has the numbers of just the patches that the plan allows there.
pub spec fn Allowed.is_for(self, palette: Palette, sample: Grid) -> Bool {
  opaque
  every y in 0..@plan.height {
    every x in 0..@plan.width {
      every number, original in palette.originals {
        has_bit(@at(x, y), number)
          == (@plan.allows(x, y, original) and @plan.border_allows(x, y, original, sample))
      }
    }
  }
}

// The mask for a square, by its place in the board's list.
pub spec fn Allowed.at_square(self, square: Int) -> Mask {
  opaque
  layout = @plan.layout()
  if layout.has(square) { @at(layout.column(square), layout.row(square)) } else { anything }
}

// No square of the board has a choice that the plan rules out.
pub spec fn Allowed.admits(self, choices: [Mask]) -> Bool {
  opaque
  every square in 0..choices.size { is_subset(choices[square], @at_square(square)) }
}

pub proof fn Allowed.admits_fewer(self, fewer: [Mask], choices: [Mask]) {
  require @admits(choices), is_narrowing(fewer, choices)
  claim @admits(fewer)
}

// These choices, less those that the plan rules out.
pub spec fn Allowed.applied_to(self, choices: [Mask]) -> [Mask] {
  opaque

  claim result.size == choices.size
  claim every square in 0..choices.size { result[square] == choices[square] & @at_square(square) }

  range_list(0, choices.size).map(square => choices[square] & @at_square(square))
}

// `example` shows that the plan leaves each square something.
pub proof fn Allowed.admits_within(self, fewer: [Mask], example: [Mask], choices: [Mask]) {
  require @admits(example), is_narrowing(example, choices)
  claim is_narrowing(fewer, @applied_to(choices))
    == (is_narrowing(fewer, choices) and @admits(fewer))

  prove every square in 0..choices.size {
    (choices[square] & @at_square(square) == 0) == (choices[square] == 0)
  } by {
    fitting.subset_is_smaller(example[square], choices[square] & @at_square(square))
  }
}

// It has this mask at one square, which is within what `wider` has. They're the same elsewhere.
pub spec fn Allowed.narrows(self, wider: Allowed, square: Int, mask: Mask) -> Bool {
  is_subset(mask, wider.at_square(square)) and every other: Int {
    @at_square(other) == if other == square { mask } else { wider.at_square(other) }
  }
}

// Keeping one more square of the file narrows that square's mask, and no other's.
pub proof fn Allowed.keeps_one_more(self, count: Size) {
  require count < @plan.kept.squares.size

  spec x = @plan.kept_left() + count % @plan.kept.width
  spec y = @plan.kept_top() + count / @plan.kept.width
  spec here = @plan.layout().square_at(x, y)
  claim @plan.layout().has_place(x, y)
  claim @keeping_first(count + 1).narrows(@keeping_first(count), here, @at(x, y))

  @plan.layout().places(x, y)
  prove every square: Int {
    @keeping_first(count + 1).at_square(square)
      == if square == here { @at(x, y) } else { @keeping_first(count).at_square(square) }
  } by {
    @plan.layout().finds(square)
  }

  prove is_subset(@at(x, y), @keeping_first(count).at_square(here))
}

pub proof fn Allowed.admits_anything(self, choices: [Mask]) {
  claim if @plan.allows_anything() { @admits(choices) }
}
