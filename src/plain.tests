// The slow and obvious versions that the tests compare with. They check patches one by one, and use
// no masks and no tables.
import random
import ./border { Border }
import ./grid { Grid }
import ./patch { Patch }
import ./plan { Plan }

// Each seam is a patch, the step to its neighbour, and that neighbour.
pub type Seams = Set<(Patch, Int, Int, Patch)>

const steps = [(1, 0), (0, 1), (-1, 0), (0, -1)]

pub fn seams_of(grid: Grid) -> Seams {
  var seams = Seams()
  for index, here in grid.patches {
    for (dx, dy) in steps {
      x = index % grid.width + dx
      y = index / grid.width + dy
      if 0 <= x < grid.width and 0 <= y < grid.height {
        seams.add((here, dx, dy, grid.patches[y * grid.width + x]))
      }
    }
  }

  seams
}

pub fn letters(grid: Grid) -> Text {
  var lines = ""
  for y in 0..grid.height {
    for each_patch in grid.row(y) { lines.push_char(patch.name(each_patch)) }
    lines.push('\n')
  }

  lines
}

// Adds any border a ring at a time.
pub fn bordered(pattern: Grid, wanted: Border?) -> Grid {
  Border { kind, depth } = wanted else return pattern
  var rows = List.filled_by(pattern.height, y => copy pattern.row(y))
  for _ in 0..depth {
    for edit row in rows {
      row.insert(0, kind)
      row.push(kind)
    }

    strip = List.filled(rows[0].size, kind)
    rows.insert(0, strip)
    rows.push(strip)
  }

  Grid { width: rows[0].size, height: rows.size, patches: rows.flat_map(row => row) }
}

// Lists the patches in one of the fast code's masks.
pub fn listed(mask: u64) -> List<Patch> {
  var patches = List<Patch>()
  for bit in 0..64 {
    if (mask >> bit) % 2 == 1 { patches.push(Patch(bit)) }
  }

  patches
}

// Generated grids are seldom both varied and forgiving, so samples are made from a seed. Their
// patches come from all over the mask.
pub fn random_sample(edit rng: random.Rng, most_kinds: Int, below: Int = 62) -> Grid {
  palette = rng.sample(List.filled_by(below, i => Patch(i)), rng.between(1, most_kinds))
  width = rng.between(1, 3 + most_kinds / 3)
  height = rng.between(1, 3 + most_kinds / 3)
  patches = List.filled_by(width * height, _ => palette[rng.below(palette.size)])
  Grid { width, height, patches }
}

// The patches that each square may still be, in reading order.
pub type Choices = List<List<Patch>>

pub fn every_choice(sample: Grid, squares: Size) -> Choices {
  List.filled(squares, Set.of(sample.patches).keys().sorted())
}

// The sample's patches, less those that the plan rules out at each square.
pub fn allowed_choices(sample: Grid, plan: Plan) -> Choices {
  var rows = List.filled(plan.height, every_choice(sample, plan.width))
  if plan.edge is some(edge) {
    on_edge = listed(edge)
    for y in [0, plan.height - 1] {
      for edit square in rows[y] { square.retain(choice => on_edge.has(choice)) }
    }

    for edit row in rows {
      for x in [0, plan.width - 1] { row[x].retain(choice => on_edge.has(choice)) }
    }
  }

  if plan.border is some(Border { kind, .. }) {
    seams = seams_of(sample)
    for edit square in rows[0] { square.retain(choice => seams.has((choice, 0, -1, kind))) }
    for edit square in rows[plan.height - 1] {
      square.retain(choice => seams.has((choice, 0, 1, kind)))
    }

    for edit row in rows {
      row[0].retain(choice => seams.has((choice, -1, 0, kind)))
      row[plan.width - 1].retain(choice => seams.has((choice, 1, 0, kind)))
    }

    // Nothing fits inside a border whose own seams aren't in the sample.
    if not seams.has_all(seams_of(Grid { width: 2, height: 2, patches: List.filled(4, kind) })) {
      return List.filled(plan.width * plan.height, List<Patch>())
    }
  }

  // Spare columns go to the right and the left in turn, and spare rows to the bottom and the top.
  var left = 0, top = 0
  for spare in 0..plan.width - plan.kept.width { left += spare % 2 }
  for spare in 0..plan.height - plan.kept.height { top += spare % 2 }
  for at, square in plan.kept.squares {
    wanted = square else continue
    rows[top + at / plan.kept.width][left + at % plan.kept.width].retain(choice => choice == wanted)
  }

  rows.flat_map(row => row)
}

// Crosses off each patch that has no partner in some neighbouring square, until there's no such
// patch. Returns none if a square is left with nothing.
pub fn propagate(take start: Choices, width: Int, seams: Seams) -> Choices? {
  var choices = start, has_shrunk = true
  height = choices.size / width
  while has_shrunk {
    has_shrunk = false
    for index in 0..choices.size {
      for (dx, dy) in steps {
        x = index % width + dx
        y = index / width + dy
        if not (0 <= x < width and 0 <= y < height) { continue }
        partners = choices[y * width + x]
        fitting = choices[index].filter(a => partners.any(b => seams.has((a, dx, dy, b))))
        if fitting.size < choices[index].size { has_shrunk = true }
        choices[index] = fitting
      }
    }
  }

  if choices.any(left => left.is_empty()) { none } else { choices }
}

// Whether crossing off leaves some square with nothing, before anything has been picked.
pub fn says_no_quilt(sample: Grid, plan: Plan) -> Bool {
  propagate(allowed_choices(sample, plan), plan.width, seams_of(sample)) is none
}

// The column and row of the first kept square for which there would still be no quilt if every
// later one were a dot. Returns none if there's no quilt even with all dots.
pub fn first_in_the_way(sample: Grid, plan: Plan) -> (Int, Int)? {
  var so_far = copy plan
  so_far.kept.squares.fill(none)
  if says_no_quilt(sample, so_far) { return none }
  for at, square in plan.kept.squares {
    so_far.kept.squares[at] = square
    if says_no_quilt(sample, so_far) { return (at % plan.kept.width, at / plan.kept.width) }
  }

  none
}
