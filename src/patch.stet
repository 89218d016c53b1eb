// Patches, and sets of them as bitmasks.

// A patch is written as one of these, and its number is its place here.
const names = "abcdefghijklmnopqrstuvwxyzABCDEFGHIJKLMNOPQRSTUVWXYZ0123456789"

pub const kinds = 62

// As an array, it's looked up for a whole vector of patches at once.
const name_table: [u8; kinds] = names_as_array()

fn names_as_array() -> [u8; kinds] {
  var letters = [u8(0); kinds]
  letters.copy_from(names.bytes)
  letters
}

pub type Patch = u8 where it < kinds

// A set of patches. Patch p is bit p.
pub type Mask = u64

pub fn named(letter: Char) -> Patch? {
  place = try names.find(try u8.of(Int(letter)))
  Patch(place)
}

pub fn name(patch: Patch) -> Char { Char(names[patch]) }

// Writes each patch's name.
pub simd fn spell(patches: [Patch], edit letters: [u8]) {
  require letters.size == patches.size

  for at, patch in patches { letters[at] = name_table[patch] }
}

pub inline fn only(patch: Patch) -> Mask {
  claim every bit in 0..64 { has_bit(result, bit) == (bit == patch) } by bits

  u64(1) << patch
}

pub inline fn byte_of(mask: Mask, byte: Int) -> u8 { u8.wrap(mask >> (8 * byte)) }

pub inline fn has(mask: Mask, bit: Int) -> Bool {
  require 0 <= bit < 64
  claim result == has_bit(mask, bit)

  (mask >> bit) & 1 == 1
}

pub inline fn with_patch(mask: Mask, patch: Patch) -> Mask {
  claim every bit in 0..64 { has_bit(result, bit) == (has_bit(mask, bit) or bit == patch) } by bits

  mask | only(patch)
}

pub data NotInSample { kind: Patch }

pub NotInSample is Shown {
  fn text(self) -> LogLine { "patch {name(@kind)} is in none of the sample's rows" }
}

// An option or a kept file can only name a patch that the sample's rows have.
pub fn check_in_sample(kind: Patch, in_sample: Mask) {
  if not has(in_sample, kind) { fail NotInSample { kind } }
}

test "each patch has a name of its own" {
  patch = Patch(each(0..kinds))
  expect named(name(patch)) == patch
}

expect named(each('.', ' ', 'é', '█')) is none
