// The byte-indexed tables that say what a square's neighbours may be.
//
// The patches that may lie beside a square are the union, over its choices, of those that may lie
// beside each one. That union is worked out beforehand for every value of each of a mask's eight
// bytes, so it takes eight lookups however many choices there are.
import ./grid { Grid, Side }
import ./patch { Mask }
import ./seams { Neighbours }

// A mask for each side, in the order of `Side`. One lookup answers for all four neighbours.
pub type Around = [Mask; 4]

pub type Unions { pub readonly sample: Grid, entries: Box<[[Around; 256]; 8]> }
  claim every byte in 0..8 {
    every value in 0..256 {
      is_around(@entries[byte][value], in_place(u8(value), byte), @sample)
    }
  }

// The rule, a patch at a time: `b` may lie on a side if the sample has it there beside a choice.
pub spec fn may_lie(b: Int, side: Side, choices: Mask, sample: Grid) -> Bool {
  any a in 0..64 { has_bit(choices, a) and sample.has_seam(a, side, b) }
}

pub spec fn is_around(around: Around, choices: Mask, sample: Grid) -> Bool {
  every side: Side {
    every b in 0..64 {
      has_bit(around[Int(side)], b) == may_lie(b, side, choices, sample)
    }
  }
}

pub fn Unions.new(take sample: Grid) -> Unions {
  claim result.sample == old sample

  right = seams.neighbours(sample, :right)
  below = seams.neighbours(sample, :below)
  left = seams.neighbours(sample, :left)
  above = seams.neighbours(sample, :above)
  var entries = Box.of([[[Mask(0); 4]; 256]; 8])
  for byte in 0..8 {
    for value in 0..256 {
      invariant every v in 0..value { is_around(entries[byte][v], in_place(u8(v), byte), sample) }

      choices = in_place(u8(value), byte)
      entries[byte][value] = [
        union(right, choices),
        union(below, choices),
        union(left, choices),
        union(above, choices),
      ]
    }
  }

  Unions { sample, entries }
}

// Returns what may lie on each side of a square that has these choices.
pub inline fn Unions.around(self, choices: Mask) -> Around {
  claim is_around(result, choices, @sample)

  var around: Around = [0; 4]
  for byte in 0..8 {
    // So far, it's the answer for just the choices in the bytes that have been looked up.
    invariant is_around(around, first_bytes(choices, byte), @sample)

    entry = @entries[byte][u8.wrap(choices >> (8 * byte))]
    proof one_more_byte(choices, byte)
    proof unions_join(
      around,
      first_bytes(choices, byte),
      entry,
      in_place(u8.wrap(choices >> (8 * byte)), byte),
      @sample,
    )
    around = either(around, entry)
  }

  around
}

inline fn either(a: Around, b: Around) -> Around {
  [a[0] | b[0], a[1] | b[1], a[2] | b[2], a[3] | b[3]]
}

// Returns the mask that has this value in one of its bytes, and nothing in the others.
fn in_place(value: u8, byte: Int) -> Mask {
  require 0 <= byte < 8

  u64(value) << (8 * byte)
}

fn union(neighbours: Neighbours, choices: Mask) -> Mask {
  claim every b in 0..64 {
    has_bit(result, b) == any a in 0..64 { has_bit(choices, a) and has_bit(neighbours[a], b) }
  }

  var found: Mask = 0
  for bit in 0..64 {
    invariant every b in 0..64 {
      has_bit(found, b) == any a in 0..bit { has_bit(choices, a) and has_bit(neighbours[a], b) }
    }

    if patch.has(choices, bit) { found |= neighbours[bit] }
  }

  found
}

spec fn first_bytes(mask: Mask, count: Int) -> Mask {
  if count <= 0 { 0 } else if count >= 8 { mask } else { mask & ((u64(1) << (8 * count)) - 1) }
}

proof fn one_more_byte(mask: Mask, byte: Int) {
  require 0 <= byte < 8
  claim first_bytes(mask, byte + 1)
    == first_bytes(mask, byte) | in_place(u8.wrap(mask >> (8 * byte)), byte)
}

proof fn bits_of_or(a: Mask, b: Mask) {
  claim every bit in 0..64 { has_bit(a | b, bit) == (has_bit(a, bit) or has_bit(b, bit)) } by bits
}

// What may lie around either of two sets of choices is what may lie around their union.
proof fn unions_join(a: Around, a_choices: Mask, b: Around, b_choices: Mask, sample: Grid) {
  require is_around(a, a_choices, sample), is_around(b, b_choices, sample)
  claim is_around(either(a, b), a_choices | b_choices, sample)

  bits_of_or(a_choices, b_choices)
}
