// Picks among a square's choices, favouring the patches that are common in the sample.
import random
import ./grid { Grid }
import ./patch { Mask, Patch }

// For every value of each of a mask's bytes, how many times those patches are in the sample.
pub type Weights<bytes> { totals: Box<[[Size; 256]; bytes]> }

pub fn Weights.new<bytes>(sample: Grid) -> Weights<bytes> {
  var counts = [0; 64]
  for each_patch in sample.patches { counts[each_patch] += 1 }

  var totals = Box.of([[Size(0); 256]; bytes])
  for byte in 0..bytes {
    for value in 1..256 {
      totals[byte][value] =
        totals[byte][value & (value - 1)] + counts[8 * byte + value.trailing_zeros()]
    }
  }

  Weights { totals }
}

// Each choice's chance is in proportion to its count. Some choice has to be in the sample.
pub inline fn Weights.pick<bytes>(self, choices: Mask, edit rng: random.Rng) -> Patch {
  @owner_of(rng.below(@total(choices)), choices)
}

inline fn Weights.total<bytes>(self, choices: Mask) -> Int {
  var total = 0
  for byte in 0..bytes { total += @totals[byte][patch.byte_of(choices, byte)] }
  total
}

// The tickets from 0 to the total are dealt out in order, as many to each choice as its count. The
// ticket is random, so this counts the bytes that it's past and then halves one, with no branch.
inline fn Weights.owner_of<bytes>(self, ticket: Int, choices: Mask) -> Patch {
  var byte = 0, dealt = 0, passed = 0
  for earlier in 0..bytes - 1 {
    tickets = @totals[earlier][patch.byte_of(choices, earlier)]
    dealt += tickets
    is_past = Int(dealt <= ticket)
    byte += is_past
    passed += is_past * tickets
  }

  value = patch.byte_of(choices, byte)
  rest = ticket - passed
  quarter = Int(@totals[byte][value & 3] <= rest)
    + Int(@totals[byte][value & 15] <= rest)
    + Int(@totals[byte][value & 63] <= rest)
  bit = 2 * quarter + Int(@totals[byte][value & u8((2 << (2 * quarter)) - 1)] <= rest)
  Patch(8 * byte + bit)
}
