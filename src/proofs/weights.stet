// The terms and lemmas for the proof that a ticket goes to the patch that holds it.
part of weights

spec fn tickets_in_byte(byte: Int, value: Int, patches: [Patch]) -> Int {
  opaque

  claim result >= 0

  patches.count(each_patch => is_in_byte(each_patch, byte, value))
}

spec fn is_in_byte(kind: Int, byte: Int, value: Int) -> Bool {
  0 <= value < 256 and has_bit(u64(value), kind - 8 * byte)
}

proof fn one_more_patch(byte: Int, value: Int, patches: [Patch]) {
  require 0 <= byte < 8, 1 <= value < 256

  spec lowest = 8 * byte + value.trailing_zeros()
  spec rest = value & (value - 1)
  claim 0 <= rest < value and value.trailing_zeros() < 8
  claim tickets_in_byte(byte, value, patches)
    == tickets_in_byte(byte, rest, patches) + patches.count(each_patch => each_patch == lowest)

  prove every kind in 0..64 {
    Int(is_in_byte(kind, byte, value)) == Int(is_in_byte(kind, byte, rest)) + Int(kind == lowest)
  } by bits
}

proof fn has_ends(limit: Int, choices: Mask, patches: [Patch]) {
  require every each_patch in patches { each_patch < limit }
  claim tickets_below(0, choices, patches) == 0
  claim tickets_below(limit, choices, patches) == tickets_below(64, choices, patches)
}

// The table's entry for a byte's lowest bits has the tickets of just those choices.
proof fn adds_bits(byte: Int, bits: Int, choices: Mask, patches: [Patch]) {
  require 0 <= byte < 8, 0 <= bits <= 8

  spec value = Int(patch.byte_of(choices, byte)) & ((1 << bits) - 1)
  claim tickets_below(8 * byte + bits, choices, patches)
    == tickets_below(8 * byte, choices, patches) + tickets_in_byte(byte, value, patches)

  prove every kind in 0..64 {
    is_in_byte(kind, byte, value) == (8 * byte <= kind < 8 * byte + bits and has_bit(choices, kind))
  } by bits
}

proof fn one_choice(kind: Int, choices: Mask, patches: [Patch]) {
  claim tickets_below(kind + 1, choices, patches)
    == tickets_below(kind, choices, patches)
      + if has_bit(choices, kind) { patches.count(each_patch => each_patch == kind) } else { 0 }
}

// Two comparisons within the ticket's byte lead to its owner, since the totals only rise.
proof fn finds_owner(
  totals: [Size],
  byte: Int,
  value: u8,
  quarter: Int,
  bit: Int,
  ticket: Int,
  choices: Mask,
  patches: [Patch],
) {
  spec rest = ticket - tickets_below(8 * byte, choices, patches)

  require 0 <= byte < 8, value == patch.byte_of(choices, byte)
  require totals.size == 256, every v in 0..256 { totals[v] == tickets_in_byte(byte, v, patches) }
  require rest >= 0, ticket < tickets_below(8 * byte + 8, choices, patches)
  require quarter
    == Int(totals[value & 3] <= rest)
      + Int(totals[value & 15] <= rest)
      + Int(totals[value & 63] <= rest)
  require bit == 2 * quarter + Int(totals[value & u8((2 << (2 * quarter)) - 1)] <= rest)

  claim 8 * byte + bit < patch.kinds
    and holds_ticket(Patch(8 * byte + bit), ticket, choices, patches)

  adds_bits(byte, 2, choices, patches)
  adds_bits(byte, 4, choices, patches)
  adds_bits(byte, 6, choices, patches)
  adds_bits(byte, 2 * quarter + 1, choices, patches)
  prove tickets_below(8 * byte + 2, choices, patches)
    <= tickets_below(8 * byte + 4, choices, patches)
  prove tickets_below(8 * byte + 4, choices, patches)
    <= tickets_below(8 * byte + 6, choices, patches)

  one_choice(8 * byte + bit, choices, patches)
}
