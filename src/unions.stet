// The byte-indexed tables that say what a square's neighbours may be.
//
// The patches that may lie beside a square are the union, over its choices, of those that may lie
// beside each one. That union is worked out beforehand for every value of each of a mask's bytes,
// so it takes one lookup for each byte however many choices there are.
import ./grid { Grid, Side }
import ./packed { Packed }
import ./patch { Mask }
import ./seams

// A mask for each side. As an array it would be put in a vector, and taking that apart is slow.
pub data Around { right: Mask, below: Mask, left: Mask, above: Mask }

// For a sample whose masks fit in that many `bytes`. An entry's four masks are packed into one,
// two or four words, so that narrow masks take fewer loads.
pub type Unions<bytes> {
  pub readonly sample: Grid,
  words: Box<[[[u64; 256]; bytes]; 1 << min((bytes - 1) / 2, 2)]>,
}
  tested claim every byte in 0..bytes {
    every value in 0..256 {
      choices = u64(value) << (8 * byte)
      is_around(look_up(@words, Packed.of<bytes>(choices)), choices, @sample)
    }
  }

// The rule, a patch at a time: `b` may lie on a side if the sample has it there beside a choice.
pub spec fn may_lie(b: Int, side: Side, choices: Mask, sample: Grid) -> Bool {
  any a in 0..64 { has_bit(choices, a) and sample.has_seam(a, side, b) }
}

pub spec fn is_around(around: Around, choices: Mask, sample: Grid) -> Bool {
  every b in 0..64 {
    has_bit(around.right, b) == may_lie(b, :right, choices, sample)
      and has_bit(around.below, b) == may_lie(b, :below, choices, sample)
      and has_bit(around.left, b) == may_lie(b, :left, choices, sample)
      and has_bit(around.above, b) == may_lie(b, :above, choices, sample)
  }
}

pub fn Unions.new<bytes>(take sample: Grid) -> Unions<bytes> {
  require sample.patches_used().bit_width() <= 8 * bytes
  claim result.sample == old sample

  var words = Box.of([[[u64(0); 256]; bytes]; 1 << min((bytes - 1) / 2, 2)])
  for side in Side.all {
    neighbours = seams.neighbours(sample, side)
    (word, shift) = place_of<bytes>(Int(side))
    for byte in 0..bytes {
      // A value's union is that of its lowest bit and of the rest, which came earlier.
      var unions = [Mask(0); 256]
      for value in 1..256 {
        unions[value] = unions[value & (value - 1)] | neighbours[8 * byte + value.trailing_zeros()]
        words[word][byte][value] |= unions[value] << shift
      }
    }
  }

  Unions { sample, words }
}

// Returns what may lie on each side of a square that has these choices.
pub inline fn Unions.around<bytes>(self, choices: Packed<bytes>) -> Around {
  tested claim is_around(result, choices.mask(), @sample)

  look_up(@words, choices)
}

inline fn look_up<bytes, count>(
  words: [[[u64; 256]; bytes]; count],
  choices: Packed<bytes>,
) -> Around {
  Around {
    right: look_up_side(words, choices, :right),
    below: look_up_side(words, choices, :below),
    left: look_up_side(words, choices, :left),
    above: look_up_side(words, choices, :above),
  }
}

// Sides that share a word share its loads, once this is inlined.
inline fn look_up_side<bytes, count>(
  words: [[[u64; 256]; bytes]; count],
  choices: Packed<bytes>,
  side: Side,
) -> Mask {
  (word, shift) = place_of<bytes>(Int(side))
  var found: u64 = 0
  for byte in 0..bytes { found |= words[word][byte][choices.byte(byte)] }
  (found >> shift) & (u64.max_value() >> (64 - packed_bits<bytes>()))
}

// How much room an entry has for each side's mask.
inline fn packed_bits<bytes>() -> Int { 16 << min((bytes - 1) / 2, 2) }

// Returns the word of an entry that has this side's mask, and the bit where it starts.
inline fn place_of<bytes>(side: Int) -> (Int, Int) {
  start = side * packed_bits<bytes>()
  (start / 64, start % 64)
}
