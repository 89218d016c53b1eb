import random
import ./plain

fn check_lookups<bytes>(sample: Grid, edit rng: random.Rng) {
  unions = Unions.new<bytes>(sample)
  known = plain.seams_of(sample)
  everything = (u64(1) << 62) - 1
  for choices in [0, everything, rng.next() >> 2, rng.next() & rng.next() & everything] {
    listed = plain.listed(choices)
    Around { right, below, left, above } = unions.around(Packed.of<bytes>(choices))
    for side in Side.all {
      expected =
        plain.listed(everything).filter(b => listed.any(a => known.has((a, side.dx, side.dy, b))))
      expect plain.listed([right, below, left, above][Int(side)]) == expected
    }
  }
}

test "a lookup gives what checking patches one by one does" (seed: u64) {
  var rng = random.new(seed)
  check_lookups<8>(plain.random_sample(edit rng, 62), edit rng)
}

test "a lookup of fewer than 8 bytes gives what checking one by one does" (seed: u64) {
  var rng = random.new(seed)
  check_lookups<2>(plain.random_sample(edit rng, 16, below: 16), edit rng)
  check_lookups<3>(plain.random_sample(edit rng, 24, below: 24), edit rng)
  check_lookups<4>(plain.random_sample(edit rng, 32, below: 32), edit rng)
  check_lookups<5>(plain.random_sample(edit rng, 40, below: 40), edit rng)
}
