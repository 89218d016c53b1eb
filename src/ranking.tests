import random

fn plain_least_certain(choices: [Mask]) -> Size? {
  most = try choices.map(mask => mask.count_ones()).max()
  if most <= 1 { return none }
  try choices.find_where(mask => mask.count_ones() == most)
}

test "the most choices win, and the first square wins a tie" {
  var ranking = Ranking.new(5)
  expect ranking.least_certain([0, 0b11, 0b1101, 0b1, 0b111]) == 2
  expect ranking.least_certain([0, 0b11, 0b0001, 0b1, 0b111]) == 4
  expect ranking.least_certain([0, 0b11, 0b0001, 0b1, 0b110]) == 1
  expect ranking.least_certain([0, 0b10, 0b0001, 0b1, 0b100]) is none
}

// The sizes are on both sides of where the tree gets another level.
test "it finds the square that a scan does, as squares lose and gain choices" {
  size = each(1, 15, 16, 17, 255, 256, 257, 700)
  var rng = random.new(size), ranking = Ranking.new(size)
  var choices = List.filled_by(size, _ => rng.next() >> rng.between(2, 63))
  choices[size - 1] = u64.max_value() >> 2
  loop {
    found = ranking.least_certain(choices)
    expect found == plain_least_certain(choices)
    square = found else break
    choices[square] = 1
    choices[rng.below(size)] &= rng.next()
    if rng.below(4) == 0 {
      raised = rng.below(size)
      choices[raised] |= rng.next() >> rng.between(2, 63)
      ranking.raise(raised, choices[raised])
    }
  }
}
