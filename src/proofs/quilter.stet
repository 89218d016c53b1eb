// How boards and quilts stand for each other.
part of quilter

// A quilt's pattern would be a stable board, with one choice for each square.
proof fn no_board_no_quilt(allowed: Allowed, palette: Palette, sample: Grid) {
  require palette.renumbers(sample), palette.has_seams_of(sample), allowed.is_for(palette, sample)
  claim if has_no_board(allowed, palette.sample) { is_impossible(allowed.plan, sample) }

  plan = allowed.plan
  if has_no_board(allowed, palette.sample) {
    prove every quilt: Grid {
      if plan.is_met_by(quilt) { not quilt.is_in_style_of(sample) }
    } by {
      if plan.is_met_by(quilt) and quilt.is_in_style_of(sample) {
        quilt_has_pattern(quilt, plan, sample)
        quilt_is_stable(pattern_of(quilt, plan), plan.layout(), palette, sample)
        quilt_is_admitted(pattern_of(quilt, plan), allowed, palette, sample)
      }
    }
  }
}

proof fn quilt_is_admitted(quilt: Grid, allowed: Allowed, palette: Palette, sample: Grid) {
  require palette.renumbers(sample), allowed.is_for(palette, sample)
  require quilt.is_in_style_of(sample), allowed.plan.allows_pattern(quilt, sample)

  spec layout = allowed.plan.layout()
  spec choices = as_board(quilt, layout, palette)
  claim allowed.admits(choices)

  prove every square in 0..choices.size {
    is_subset(choices[square], allowed.at_square(square))
  } by {
    if layout.has(square) {
      has_a_number(quilt, layout, palette, sample, square)
      number = number_at(quilt, layout, palette, square)
      prove allowed.plan.allows(
        layout.column(square),
        layout.row(square),
        palette.originals[number],
      )
    }
  }
}

proof fn pattern_is_allowed(
  quilt: Grid,
  choices: [Mask],
  allowed: Allowed,
  palette: Palette,
  sample: Grid,
) {
  spec layout = allowed.plan.layout()

  require is_whole(choices, layout, palette), is_quilt_of(quilt, choices, layout, palette.originals)
  require allowed.is_for(palette, sample), allowed.admits(choices)

  claim allowed.plan.allows_pattern(quilt, sample)

  prove every y in 0..layout.height {
    every x in 0..layout.width {
      quilt.get(x, y) is some(kind)
        and allowed.plan.allows(x, y, kind)
        and allowed.plan.border_allows(x, y, kind, sample)
    }
  } by {
    layout.places(x, y)
    reads_square(quilt, choices, layout, palette, x, y)
  }
}

// The new number of the patch that the quilt has at a square.
spec fn number_at(quilt: Grid, layout: Layout, palette: Palette, square: Int) -> Int {
  opaque
  if not layout.has(square) { return 0 }
  kind = quilt.get(layout.column(square), layout.row(square)) else return 0
  palette.originals.find_where(original => original == kind) else 0
}

spec fn just(number: Int) -> Mask {
  opaque

  claim every bit in 0..64 { has_bit(result, bit) == (bit == number) }
  claim (result != 0) == (0 <= number < 64)

  if 0 <= number < 64 { u64(1) << number } else { 0 }
}

spec fn as_board(quilt: Grid, layout: Layout, palette: Palette) -> [Mask] {
  opaque

  claim result.size == layout.size()
  claim every square in 0..result.size {
    result[square]
      == if layout.has(square) { just(number_at(quilt, layout, palette, square)) } else { 0 }
  }

  range_list(0, layout.size()).map(square => {
    if layout.has(square) { just(number_at(quilt, layout, palette, square)) } else { Mask(0) }
  })
}

proof fn has_a_number(quilt: Grid, layout: Layout, palette: Palette, sample: Grid, square: Int) {
  require palette.renumbers(sample), quilt.is_in_style_of(sample)
  require layout.width == quilt.width, layout.height == quilt.height, layout.has(square)

  spec number = number_at(quilt, layout, palette, square)
  claim 0 <= number < palette.originals.size and number < 64 and palette.sample.has_patch(number)
  claim quilt.get(layout.column(square), layout.row(square)) == palette.originals[number]
}

proof fn quilt_is_stable(quilt: Grid, layout: Layout, palette: Palette, sample: Grid) {
  require palette.renumbers(sample), palette.has_seams_of(sample), quilt.is_in_style_of(sample)
  require layout.width == quilt.width, layout.height == quilt.height

  spec choices = as_board(quilt, layout, palette)
  claim is_narrowing(choices, layout.filled(palette.sample.patches_used()))
  claim is_stable(choices, layout.stride(), palette.sample)

  prove every square in 0..choices.size {
    is_subset(choices[square], layout.filled(palette.sample.patches_used())[square])
      and (choices[square] != 0) == layout.has(square)
  } by {
    if layout.has(square) { has_a_number(quilt, layout, palette, sample, square) }
  }

  prove every square in 0..choices.size {
    is_stable_at(choices, square, layout.stride(), palette.sample)
  } by {
    if layout.has(square) {
      prove every side: Side {
        next = neighbour(square, side, layout.stride())
        if 0 <= next < choices.size { fits(choices[square], side, choices[next], palette.sample) }
      } by {
        seam_fits(quilt, layout, palette, sample, square, side)
      }
    }
  }
}

proof fn seam_fits(
  quilt: Grid,
  layout: Layout,
  palette: Palette,
  sample: Grid,
  square: Int,
  side: Side,
) {
  require palette.renumbers(sample), palette.has_seams_of(sample), quilt.is_in_style_of(sample)
  require layout.width == quilt.width, layout.height == quilt.height, layout.has(square)

  spec choices = as_board(quilt, layout, palette)
  spec next = neighbour(square, side, layout.stride())
  claim 0 <= square < choices.size
    and 0 <= next < choices.size
    and fits(choices[square], side, choices[next], palette.sample)

  layout.steps(square, side)
  if layout.has(next) {
    has_a_number(quilt, layout, palette, sample, square)
    (a, b) = (number_at(quilt, layout, palette, square), number_at(quilt, layout, palette, next))
    prove quilt.is_seam(
      layout.column(square),
      layout.row(square),
      palette.originals[a],
      side,
      palette.originals[b],
    )
    prove palette.sample.has_seam(a, side, b)
  }
}

proof fn counts_fall(fewer: [Mask], choices: [Mask]) {
  require is_narrowing(fewer, choices)
  claim every square in 0..choices.size {
    fewer[square] == choices[square] or fewer[square].count_ones() < choices[square].count_ones()
  } by {
    fitting.subset_counts_less(fewer[square], choices[square])
  }
}

// No square has more choices than the sample has patches, which is where the sweep starts.
proof fn starts_high_enough(counts: [u8], choices: [Mask], layout: Layout, every_patch: Mask) {
  require is_counted(counts, choices), is_narrowing(choices, layout.filled(every_patch))
  claim every square in 0..counts.size { counts[square] <= every_patch.count_ones() } by {
    fitting.subset_counts_less(choices[square], every_patch)
  }
}

// Both settling on a pick and crossing it off take a choice from an unsettled square.
proof fn splits(choices: Mask, picked: Mask) {
  require choices.count_ones() > 1, picked.is_power_of_two(), choices & picked != 0
  claim not is_subset(choices, picked) and not is_subset(choices, ~picked) by bits
}

spec fn Quilter.retries_left(self) -> Int { retries_left(@retries, @board.layout()) }

// It counts each block's retries once for each of its squares, which doesn't matter to its use.
spec fn retries_left(retries: Retries, layout: Layout) -> Int {
  opaque

  claim result >= 0

  range_list(0, layout.size()).sum(square => left_to(square, retries, layout))
}

spec fn left_to(square: Int, retries: Retries, layout: Layout) -> Int {
  if layout.has(square) { retries.left_at(layout.column(square), layout.row(square)) } else { 0 }
}

proof fn spends_one(after: Retries, before: Retries, layout: Layout, spent_at: Int) {
  require 0 <= spent_at < layout.size(),
    left_to(spent_at, after, layout) < left_to(spent_at, before, layout)
  require every square in 0..layout.size() {
    left_to(square, after, layout) <= left_to(square, before, layout)
  }

  claim retries_left(after, layout) < retries_left(before, layout)

  squares = range_list(0, layout.size())
  sum_without(squares, spent_at, square => left_to(square, after, layout))
}

// The quilt is in the style of whichever sample the palette was made from.
spec fn is_from_palette(quilt: Grid, palette: Palette) -> Bool {
  every sample: Grid {
    if palette.renumbers(sample) and palette.has_seams_of(sample) { quilt.is_in_style_of(sample) }
  }
}

// The board is stable, and each square of the quilt is down to one of the palette's patches.
spec fn is_whole(choices: [Mask], layout: Layout, palette: Palette) -> Bool {
  choices.size == layout.size()
    and is_stable(choices, layout.stride(), palette.sample)
    and every square in 0..choices.size {
      if layout.has(square) {
        is_settled(choices[square], palette.originals)
          and palette.sample.has_patch(choices[square].trailing_zeros())
      }
    }
}

proof fn is_finished(choices: [Mask], layout: Layout, palette: Palette) {
  require layout.is_padded(choices),
    is_narrowing(choices, layout.filled(palette.sample.patches_used()))
  require is_stable(choices, layout.stride(), palette.sample),
    every mask in choices { mask.count_ones() <= 1 }
  claim is_whole(choices, layout, palette)

  prove every square in 0..choices.size {
    if layout.has(square) {
      is_settled(choices[square], palette.originals)
        and palette.sample.has_patch(choices[square].trailing_zeros())
    }
  } by {
    if layout.has(square) {
      has_one_bit(choices[square])
      prove has_bit(palette.sample.patches_used(), choices[square].trailing_zeros())
    }
  }
}

proof fn has_one_bit(mask: Mask) {
  require mask.is_power_of_two() or (mask != 0 and mask.count_ones() <= 1)
  claim mask.is_power_of_two() and has_bit(mask, mask.trailing_zeros()) by bits
  claim every bit in 0..64 { has_bit(mask, bit) == (bit == mask.trailing_zeros()) } by bits
}

// On a stable board, two neighbours with one choice each make one of the sample's seams.
proof fn board_is_a_quilt(quilt: Grid, choices: [Mask], layout: Layout, palette: Palette) {
  require is_whole(choices, layout, palette), is_quilt_of(quilt, choices, layout, palette.originals)
  claim is_from_palette(quilt, palette)

  prove every sample: Grid {
    if palette.renumbers(sample) and palette.has_seams_of(sample) { quilt.is_in_style_of(sample) }
  } by {
    if palette.renumbers(sample) and palette.has_seams_of(sample) {
      prove every at in 0..quilt.patches.size { sample.has_patch(quilt.patches[at]) } by {
        (x, y) = (at % quilt.width, at / quilt.width)
        reads_square(quilt, choices, layout, palette, x, y)
      }

      // The argument is the same on each side.
      has_only_its_seams(quilt, choices, layout, palette, sample, :right)
      has_only_its_seams(quilt, choices, layout, palette, sample, :below)
      has_only_its_seams(quilt, choices, layout, palette, sample, :left)
      has_only_its_seams(quilt, choices, layout, palette, sample, :above)
    }
  }
}

proof fn reads_square(
  quilt: Grid,
  choices: [Mask],
  layout: Layout,
  palette: Palette,
  x: Int,
  y: Int,
) {
  require is_whole(choices, layout, palette),
    is_quilt_of(quilt, choices, layout, palette.originals),
    layout.has_place(x, y)

  spec square = layout.square_at(x, y)
  claim 0 <= square < choices.size
    and layout.has(square)
    and is_settled(choices[square], palette.originals)
  claim quilt.get(x, y) == palette.originals[choices[square].trailing_zeros()]
}

proof fn has_only_its_seams(
  quilt: Grid,
  choices: [Mask],
  layout: Layout,
  palette: Palette,
  sample: Grid,
  side: Side,
) {
  require is_whole(choices, layout, palette),
    is_quilt_of(quilt, choices, layout, palette.originals),
    palette.has_seams_of(sample)
  claim quilt.seams_are_in(sample, side)

  prove every y in 0..quilt.height {
    every x in 0..quilt.width {
      if quilt.get(x, y) is some(a) and quilt.get(x + side.dx, y + side.dy) is some(b) {
        sample.has_seam(a, side, b)
      }
    }
  } by {
    if layout.has_place(x + side.dx, y + side.dy) {
      (square, next) = (layout.square_at(x, y), layout.square_at(x + side.dx, y + side.dy))
      reads_square(quilt, choices, layout, palette, x, y)
      reads_square(quilt, choices, layout, palette, x + side.dx, y + side.dy)
      prove next == neighbour(square, side, layout.stride())
      prove fits(choices[square], side, choices[next], palette.sample)
      prove palette.sample.has_seam(
        choices[square].trailing_zeros(),
        side,
        choices[next].trailing_zeros(),
      )
    }
  }
}

proof fn has_a_patch(choices: Mask, sample: Grid) {
  require choices != 0, is_subset(choices, sample.patches_used())
  claim any each_patch in sample.patches { has_bit(choices, each_patch) }
}
