// Numbers a sample's patches from 0, so that a mask has no more bytes than it needs. They stay in
// the same order, since that decides which patch a random number picks.
import ./grid { Grid, Side }
import ./patch { Mask, Patch }

pub type Palette {
  pub readonly sample: Grid,            // with the new numbers
  pub readonly originals: List<Patch>,  // the patch that each new number stands for
}
  claim is_rising(@originals) and @originals.size <= patch.kinds
  claim every number in @sample.patches { number < @originals.size }

pub fn Palette.of(sample: Grid) -> Palette {
  claim never panics
  claim result.renumbers(sample)

  // So the copy has the sample's seams, and no others.
  claim result.has_seams_of(sample)

  used = sample.patches_used()
  var originals = List<Patch>(), numbers = [Patch(0); patch.kinds]
  for kind in 0..patch.kinds {
    // The patches are numbered in their own order.
    invariant originals.size <= kind and is_rising(originals)
    invariant every original in originals { original < kind }
    invariant every earlier in 0..kind {
      if has_bit(used, earlier) {
        numbers[earlier] < originals.size and originals[numbers[earlier]] == earlier
      }
    }

    if not patch.has(used, kind) { continue }
    numbers[kind] = Patch(originals.size)
    originals.push(Patch(kind))
  }

  patches = sample.patches.map(kind => numbers[kind])
  palette = Palette {
    sample: Grid { width: sample.width, height: sample.height, patches },
    originals,
  }

  proof preserves_seams(palette, sample)
  palette
}

pub fn Palette.mask_bytes(self) -> Int { @originals.size.ceil_div(8) }

// Returns the new numbers of those of these patches that are in the sample.
pub fn Palette.numbers_of(self, patches: Mask) -> Mask {
  claim never panics
  claim every number, original in @originals {
    has_bit(result, number) == has_bit(patches, original)
  }

  var numbers: Mask = 0
  for number, original in @originals {
    if patch.has(patches, original) { numbers = patch.with_patch(numbers, Patch(number)) }
  }

  numbers
}

// Each square of the copy has the number of the patch that's in that square of `given`.
pub spec fn Palette.renumbers(self, given: Grid) -> Bool {
  @sample.width == given.width
    and @sample.height == given.height
    and @sample.patches.size == given.patches.size
    and every at, number in @sample.patches { @originals[number] == given.patches[at] }
}

// Two numbers meet along a seam of the copy just when the patches that they stand for do in
// `given`.
pub spec fn Palette.has_seams_of(self, given: Grid) -> Bool {
  every a, first in @originals {
    every b, second in @originals {
      every side: Side {
        @sample.has_seam(a, side, b) == given.has_seam(first, side, second)
      }
    }
  }
}

spec fn is_rising(patches: [Patch]) -> Bool {
  every later in 0..patches.size {
    every earlier in 0..later { patches[earlier] < patches[later] }
  }
}

proof fn preserves_seams(palette: Palette, given: Grid) {
  require palette.renumbers(given)
  claim palette.has_seams_of(given)
}

test "patches are numbered from 0, in their order" {
  palette = Palette.of(Grid { width: 2, height: 2, patches: [61, 7, 30, 7] })
  expect palette.sample.patches == [2, 0, 1, 0]
  expect palette.originals == [7, 30, 61] and palette.mask_bytes() == 1
  expect palette.numbers_of(patch.only(61) | patch.only(8) | patch.only(7)) == 0b101
}
