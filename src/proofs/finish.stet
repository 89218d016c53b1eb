// Why reading a board a row at a time puts each patch in its place.
part of board

proof fn finds_row(y: Int, choices: [Mask], layout: Layout, originals: [Patch]) {
  require 0 <= y < layout.height, choices.size == layout.size()
  require every square in 0..choices.size {
    if layout.has(square) { is_settled(choices[square], originals) }
  }

  spec start = margin + (y + 1) * (layout.width + 1)
  claim 0 <= start and start + layout.width <= choices.size
  claim every square in start..start + layout.width { is_settled(choices[square], originals) }
}

proof fn adds_row(
  patches: [Patch],
  before: [Patch],
  y: Int,
  start: Int,
  choices: [Mask],
  layout: Layout,
  originals: [Patch],
) {
  spec first = y * layout.width

  require 0 <= y, 0 <= first, first + layout.width <= patches.size, before.size == patches.size
  require start == margin + (y + 1) * (layout.width + 1),
    0 <= start,
    start + layout.width <= choices.size
  require has_rows(before, y, choices, layout, originals),
    every at in 0..first { patches[at] == before[at] }
  require every x in 0..layout.width {
    patches[first + x] == patch_of(choices[start + x], originals)
  }

  claim has_rows(patches, y + 1, choices, layout, originals)
}
