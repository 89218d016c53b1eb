// Numbers a sample's patches from 0, so that a mask has no more bytes than it needs. They stay in
// the same order, since that decides which patch a random number picks.
import ./grid { Grid }
import ./patch { Patch }

pub type Palette {
  pub readonly sample: Grid,            // with the new numbers
  pub readonly originals: List<Patch>,  // the patch that each new number stands for
}

pub fn Palette.of(sample: Grid) -> Palette {
  used = sample.patches_used()
  originals = List.filled_by(patch.kinds, kind => Patch(kind)).filter(kind => patch.has(used, kind))
  patches = sample.patches.map(kind => Patch((used & (patch.only(kind) - 1)).count_ones()))
  Palette { sample: Grid { width: sample.width, height: sample.height, patches }, originals }
}

pub fn Palette.mask_bytes(self) -> Int { @originals.size.ceil_div(8) }

test "patches are numbered from 0, in their order" {
  palette = Palette.of(Grid { width: 2, height: 2, patches: [61, 7, 30, 7] })
  expect palette.sample.patches == [2, 0, 1, 0]
  expect palette.originals == [7, 30, 61] and palette.mask_bytes() == 1
}
