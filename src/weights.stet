// Picks among a square's choices, favouring the patches that are common in the sample.
part proofs/weights

import random
import ./grid { Grid }
import ./patch { Mask, Patch }

// For every value of each of a mask's bytes, how many times those patches are in the sample.
pub type Weights<bytes> {
  totals: Box<[[Size; 256]; bytes]>,
  pub readonly patches: ProofOnly<List<Patch>>,  // the sample's
}
  claim every each_patch in @patches { each_patch < 8 * bytes }
  claim every byte in 0..bytes {
    every value in 0..256 {
      @totals[byte][value] == tickets_in_byte(byte, value, @patches)
    }
  }

// A choice has a ticket for each time that it's in the sample, and they're dealt out in order. This
// many go to the choices below `limit`.
pub spec fn tickets_below(limit: Int, choices: Mask, patches: [Patch]) -> Int {
  opaque
  patches.count(each_patch => each_patch < limit and has_bit(choices, each_patch))
}

pub spec fn holds_ticket(owner: Patch, ticket: Int, choices: Mask, patches: [Patch]) -> Bool {
  first = tickets_below(owner, choices, patches)
  has_bit(choices, owner)
    and first <= ticket < first + patches.count(each_patch => each_patch == owner)
}

pub fn Weights.new<bytes>(sample: Grid) -> Weights<bytes> {
  proved require every each_patch in sample.patches { each_patch < 8 * bytes }
  claim never panics
  claim result.patches == sample.patches

  var counts = [0; 64]
  for done, each_patch in sample.patches {
    invariant every kind in 0..64 {
      counts[kind] == sample.patches[..done].count(seen => seen == kind)
    }

    counts[each_patch] += 1
  }

  var totals = Box.of([[Size(0); 256]; bytes])
  for byte in 0..bytes {
    invariant every earlier in 0..bytes {
      every v in 0..256 {
        totals[earlier][v]
          == if earlier < byte { tickets_in_byte(earlier, v, sample.patches) } else { 0 }
      }
    }

    for value in 1..256 {
      invariant every earlier in 0..bytes {
        every v in 0..256 {
          totals[earlier][v]
            == if earlier < byte or (earlier == byte and v < value) {
              tickets_in_byte(earlier, v, sample.patches)
            } else {
              0
            }
        }
      }

      proof one_more_patch(byte, value, sample.patches)
      totals[byte][value] =
        totals[byte][value & (value - 1)] + counts[8 * byte + value.trailing_zeros()]
    }
  }

  Weights { totals, patches: proof_only(sample.patches) }
}

// Each choice's chance is in proportion to its count. Some choice has to be in the sample.
pub inline fn Weights.pick<bytes>(self, choices: Mask, edit rng: random.Rng) -> Patch {
  proved require any each_patch in @patches { has_bit(choices, each_patch) }
  claim never panics

  // It draws one of all the choices' tickets, and returns the patch that holds it.
  claim any random.Rng.below(_, total) returned ticket {
    total == tickets_below(64, choices, @patches)
      and holds_ticket(result, ticket, choices, @patches)
  }

  claim has_bit(choices, result)

  @owner_of(rng.below(@total(choices)), choices)
}

inline fn Weights.total<bytes>(self, choices: Mask) -> Int {
  claim never panics
  claim result == tickets_below(64, choices, @patches)

  var total = 0
  for byte in 0..bytes {
    invariant total == tickets_below(8 * byte, choices, @patches)

    proof adds_bits(byte, 8, choices, @patches)
    total += @totals[byte][patch.byte_of(choices, byte)]
  }

  total
}

// The tickets from 0 to the total are dealt out in order, as many to each choice as its count. The
// ticket is random, so this counts the bytes that it's past and then halves one, with no branch.
inline fn Weights.owner_of<bytes>(self, ticket: Int, choices: Mask) -> Patch {
  proved require 0 <= ticket < tickets_below(64, choices, @patches)
  claim never panics
  claim holds_ticket(result, ticket, choices, @patches)

  var byte = 0, dealt = 0, passed = 0
  proof has_ends(8 * bytes, choices, @patches)
  for earlier in 0..bytes - 1 {
    invariant 0 <= byte <= earlier and dealt == tickets_below(8 * earlier, choices, @patches)
    invariant passed == tickets_below(8 * byte, choices, @patches) and passed <= ticket
    invariant byte == earlier
      or (ticket < dealt and ticket < tickets_below(8 * byte + 8, choices, @patches))

    proof adds_bits(earlier, 8, choices, @patches)
    tickets = @totals[earlier][patch.byte_of(choices, earlier)]
    dealt += tickets
    is_past = Int(dealt <= ticket)
    byte += is_past
    passed += is_past * tickets
  }

  value = patch.byte_of(choices, byte)
  rest = ticket - passed
  quarter = Int(@totals[byte][value & 3] <= rest)
    + Int(@totals[byte][value & 15] <= rest)
    + Int(@totals[byte][value & 63] <= rest)
  bit = 2 * quarter + Int(@totals[byte][value & u8((2 << (2 * quarter)) - 1)] <= rest)
  proof finds_owner(@totals[byte], byte, value, quarter, bit, ticket, choices, @patches)
  Patch(8 * byte + bit)
}
