// The byte-indexed tables that say what a square's neighbours may be.
//
// The patches that may lie beside a square are the union, over its choices, of those that may lie
// beside each one. That union is worked out beforehand for every value of each of a mask's bytes,
// so it takes one lookup for each byte however many choices there are.
part proofs/unions

import ./grid { Grid, Side }
import ./packed { Packed }
import ./patch { Mask }
import ./seams { Neighbours }

// A mask for each side. As an array it would be put in a vector, and taking that apart is slow.
pub data Around { right: Mask, below: Mask, left: Mask, above: Mask }

// There's an entry for each value of each of a mask's bytes. Its four masks are packed into as few
// words as they fit in, so that narrow masks take fewer loads: one word for 2 `bytes`, two for 3 or
// 4, and otherwise four. That's worked out here since an array's size can't call a function.
type Words<bytes> = [[[u64; 256]; bytes]; 1 << min((bytes - 1) / 2, 2)]

// For a sample whose masks fit in that many `bytes`.
pub type Unions<bytes> { pub readonly sample: Grid, words: Box<Words<bytes>> }
  claim has_only_patches_below(8 * bytes, @sample)
  claim every byte in 0..bytes {
    every value in 0..256 { is_right_entry(@words, byte, value, @sample) }
  }

// The rule, a patch at a time: `b` may lie on a side if the sample has it there beside a choice.
pub spec fn may_lie(b: Int, side: Side, choices: Mask, sample: Grid) -> Bool {
  any a in 0..64 { has_bit(choices, a) and sample.has_seam(a, side, b) }
}

pub spec fn is_beside(found: Mask, side: Side, choices: Mask, sample: Grid) -> Bool {
  every b in 0..64 { has_bit(found, b) == may_lie(b, side, choices, sample) }
}

pub spec fn is_around(around: Around, choices: Mask, sample: Grid) -> Bool {
  is_beside(around.right, :right, choices, sample)
    and is_beside(around.below, :below, choices, sample)
    and is_beside(around.left, :left, choices, sample)
    and is_beside(around.above, :above, choices, sample)
}

pub fn Unions.new<bytes>(take sample: Grid) -> Unions<bytes> {
  require sample.patches.all(each_patch => each_patch < 8 * bytes)
  claim never panics
  claim result.sample == old sample

  right = seams.neighbours(sample, :right)
  below = seams.neighbours(sample, :below)
  left = seams.neighbours(sample, :left)
  above = seams.neighbours(sample, :above)
  var words: Box<Words<bytes>> = Box.of(blank_words())
  for byte in 0..bytes {
    invariant every earlier in 0..byte {
      every v in 0..256 { is_right_entry(words, earlier, v, sample) }
    }

    (rights, belows) = (unions_of(right, byte), unions_of(below, byte))
    (lefts, aboves) = (unions_of(left, byte), unions_of(above, byte))
    for value in 0..256 {
      invariant every earlier in 0..byte {
        every v in 0..256 { is_right_entry(words, earlier, v, sample) }
      }

      invariant every v in 0..value { is_right_entry(words, byte, v, sample) }

      around = Around {
        right: rights[value],
        below: belows[value],
        left: lefts[value],
        above: aboves[value],
      }

      prove is_around(around, in_place(value, byte), sample)
      proof all_fit(around, in_place(value, byte), 8 * bytes, sample)
      store(edit words, byte, value, around)
    }
  }

  Unions { sample, words }
}

// Returns the union for every value of one byte of a mask.
fn unions_of(neighbours: Neighbours, byte: Int) -> [Mask; 256] {
  require 0 <= byte < 8
  claim every value in 0..256 { is_union(result[value], neighbours, in_place(value, byte)) }

  var unions = [Mask(0); 256]
  proof no_bits(byte)
  for value in 1..256 {
    invariant every v in 0..value { is_union(unions[v], neighbours, in_place(v, byte)) }

    // A value's union is that of its highest bit and of the rest, which came earlier.
    bit = u8(value).bit_width() - 1
    rest = value - (1 << bit)
    proof one_more_bit(value, rest, bit, byte)
    proof bits_of_or(unions[rest], neighbours[8 * byte + bit])
    unions[value] = unions[rest] | neighbours[8 * byte + bit]
  }

  unions
}

inline fn blank_words<bytes, count>() -> [[[u64; 256]; bytes]; count] { [[[0; 256]; bytes]; count] }

inline fn store<bytes, count>(
  edit words: [[[u64; 256]; bytes]; count],
  byte: Int,
  value: Int,
  around: Around,
) {
  if count == 1 {
    words[0][byte][value] =
      around.right | (around.below << 16) | (around.left << 32) | (around.above << 48)
  } else if count == 2 {
    words[0][byte][value] = around.right | (around.below << 32)
    words[1][byte][value] = around.left | (around.above << 32)
  } else {
    words[0][byte][value] = around.right
    words[1][byte][value] = around.below
    words[2][byte][value] = around.left
    words[3][byte][value] = around.above
  }
}

// Returns what may lie on each side of a square that has these choices.
pub inline fn Unions.around<bytes>(self, choices: Packed<bytes>) -> Around {
  claim never panics
  claim is_around(result, choices.mask(), @sample)

  Around {
    right: @beside(choices, :right),
    below: @beside(choices, :below),
    left: @beside(choices, :left),
    above: @beside(choices, :above),
  }
}

// Sides that share a word share its loads, once this is inlined.
inline fn Unions.beside<bytes>(self, choices: Packed<bytes>, side: Side) -> Mask {
  claim is_beside(result, side, choices.mask(), @sample)

  count = @words.size
  var found: u64 = 0
  for byte in 0..bytes {
    // So far, it's the answer for just the choices in the bytes that have been looked up.
    invariant is_beside(
      unpack(found, side, count),
      side,
      first_bytes(choices.mask(), byte),
      @sample,
    )

    entry = @words[word_of(side, count)][byte][choices.byte(byte)]
    proof one_more_byte(choices.mask(), byte, choices.byte(byte))
    proof unpacks_or(found, entry, side, count)
    proof unions_join(
      unpack(found, side, count),
      first_bytes(choices.mask(), byte),
      unpack(entry, side, count),
      in_place(choices.byte(byte), byte),
      side,
      @sample,
    )
    found |= entry
  }

  proof other_bytes_add_nothing(unpack(found, side, count), side, choices.mask(), bytes, @sample)
  unpack(found, side, count)
}

// How many bits an entry of `count` words has for each of the four sides' masks.
inline fn packed_bits(count: Int) -> Int { 64 * count / 4 }

// Which of an entry's words has this side's mask.
inline fn word_of(side: Side, count: Int) -> Int { Int(side) * packed_bits(count) / 64 }

inline fn unpack(word: u64, side: Side, count: Int) -> Mask {
  (word >> (Int(side) * packed_bits(count) % 64)) & (u64.max_value() >> (64 - packed_bits(count)))
}
