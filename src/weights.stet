// Picks among a square's choices, favouring the patches that are common in the sample.
import random
import ./grid { Grid }
import ./patch { Mask, Patch }

// How many times each patch is in the sample.
pub type Weights { counts: [Int; 64] }

pub fn Weights.new(sample: Grid) -> Weights {
  var counts = [0; 64]
  for each_patch in sample.patches { counts[each_patch] += 1 }
  Weights { counts }
}

// Each choice's chance is in proportion to its count. Some choice has to be in the sample.
pub fn Weights.pick(self, choices: Mask, edit rng: random.Rng) -> Patch {
  @owner_of(rng.below(@total(choices)), choices)
}

fn Weights.total(self, choices: Mask) -> Int {
  var total = 0, rest = choices
  while rest != 0 {
    total += @counts[rest.trailing_zeros()]
    rest &= rest - 1  // This clears the lowest bit that's set.
  }

  total
}

// The tickets from 0 to the total are dealt out in order, as many to each choice as its count.
fn Weights.owner_of(self, ticket: Int, choices: Mask) -> Patch {
  var dealt = 0, rest = choices
  while rest != 0 {
    dealt += @counts[rest.trailing_zeros()]
    if ticket < dealt { return Patch(rest.trailing_zeros()) }
    rest &= rest - 1
  }

  panic("the ticket is below the total")
}
