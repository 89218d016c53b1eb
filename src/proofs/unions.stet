// The terms and lemmas for the proof that a lookup is exact.
part of unions

spec fn has_only_patches_below(limit: Int, sample: Grid) -> Bool {
  every each_patch in sample.patches { each_patch < limit }
}

spec fn is_right_entry<bytes, count>(
  words: [[[u64; 256]; bytes]; count],
  byte: Int,
  value: Int,
  sample: Grid,
) -> Bool {
  every side: Side {
    is_beside(
      unpack(words[word_of(side, count)][byte][value], side, count),
      side,
      in_place(value, byte),
      sample,
    )
  }
}

spec fn is_union(found: Mask, neighbours: Neighbours, choices: Mask) -> Bool {
  every b in 0..64 {
    has_bit(found, b) == any a in 0..64 { has_bit(choices, a) and has_bit(neighbours[a], b) }
  }
}

// The mask that has this value in one of its bytes, and nothing in the others.
spec fn in_place(value: Int, byte: Int) -> Mask {
  if 0 <= value < 256 and 0 <= byte < 8 { u64(value) << (8 * byte) } else { 0 }
}

spec fn first_bytes(mask: Mask, count: Int) -> Mask {
  if count <= 0 { 0 } else if count >= 8 { mask } else { mask & ((u64(1) << (8 * count)) - 1) }
}

proof fn no_bits(byte: Int) {
  claim every a in 0..64 { not has_bit(in_place(0, byte), a) }
}

proof fn one_more_bit(value: Int, rest: Int, bit: Int, byte: Int) {
  require 0 <= byte < 8, 0 <= bit < 8, 0 <= rest < 1 << bit, value == rest + (1 << bit)
  claim every a in 0..64 {
    has_bit(in_place(value, byte), a) == (has_bit(in_place(rest, byte), a) or a == 8 * byte + bit)
  } by bits
}

proof fn one_more_byte(mask: Mask, byte: Int, value: u8) {
  require 0 <= byte < 8, value == u8.wrap(mask >> (8 * byte))
  claim first_bytes(mask, byte + 1) == first_bytes(mask, byte) | in_place(value, byte)
}

proof fn bits_of_or(a: Mask, b: Mask) {
  claim every bit in 0..64 { has_bit(a | b, bit) == (has_bit(a, bit) or has_bit(b, bit)) } by bits
}

proof fn unpacks_or(a: u64, b: u64, side: Side, count: Int) {
  require count is 1 | 2 | 4
  claim unpack(a | b, side, count) == unpack(a, side, count) | unpack(b, side, count)
}

// What may lie beside either of two sets of choices is what may lie beside their union.
proof fn unions_join(a: Mask, a_choices: Mask, b: Mask, b_choices: Mask, side: Side, sample: Grid) {
  require is_beside(a, side, a_choices, sample), is_beside(b, side, b_choices, sample)
  claim is_beside(a | b, side, a_choices | b_choices, sample)
}

proof fn other_bytes_add_nothing(found: Mask, side: Side, choices: Mask, count: Int, sample: Grid) {
  require 1 <= count <= 8, has_only_patches_below(8 * count, sample)
  require is_beside(found, side, first_bytes(choices, count), sample)
  claim is_beside(found, side, choices, sample)
}

// So an entry's masks don't run into each other.
proof fn all_fit(around: Around, choices: Mask, bits: Int, sample: Grid) {
  require 1 <= bits <= 64, has_only_patches_below(bits, sample), is_around(around, choices, sample)
  claim every mask in [around.right, around.below, around.left, around.above] {
    mask <= u64.max_value() >> (64 - bits)
  }

  has_few_bits(around.right, bits)
  has_few_bits(around.below, bits)
  has_few_bits(around.left, bits)
  has_few_bits(around.above, bits)
}

proof fn has_few_bits(mask: Mask, bits: Int) {
  require 1 <= bits <= 64,
    every b in 0..64 {
      if has_bit(mask, b) { b < bits }
    }

  claim mask <= u64.max_value() >> (64 - bits) by bits
}
