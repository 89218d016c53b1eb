import random
import ./plain

test "a lookup gives what checking patches one by one does" (seed: u64) {
  var rng = random.new(seed)
  sample = plain.random_sample(edit rng, 62)
  unions = Unions.new(sample)
  known = plain.seams_of(sample)
  everything = (u64(1) << 62) - 1
  for choices in [0, everything, rng.next() >> 2, rng.next() & rng.next() & everything] {
    listed = plain.listed(choices)
    for side in Side.all {
      expected =
        plain.listed(everything).filter(b => listed.any(a => known.has((a, side.dx, side.dy, b))))
      expect plain.listed(unions.around(choices)[Int(side)]) == expected
    }
  }
}
