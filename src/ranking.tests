import random

fn plain_least_certain(counts: [u8]) -> Size? {
  most = try counts.max()
  if most <= 1 { return none }
  try counts.find(most)
}

test "the most choices win, and the first square wins a tie" {
  var ranking = Ranking.new(62)
  expect ranking.least_certain([0, 2, 3, 1, 3]) == 2
  expect ranking.least_certain([0, 2, 1, 1, 3]) == 4
  expect ranking.least_certain([0, 2, 1, 1, 2]) == 1
  expect ranking.least_certain([0, 1, 1, 1, 1]) is none
}

// The sizes are on both sides of a vector's, and the large bursts overflow the list into the heap.
test "it finds the square that a scan does, as squares lose and gain choices" {
  size = each(1, 15, 16, 17, 63, 64, 65, 255, 256, 257, 700)
  lowest = each(0, 61)  // With many ties, the sweep reads a level in several batches.
  var rng = random.new(size), ranking = Ranking.new(62), bursts = 4
  var counts = List.filled_by(size, _ => u8(rng.between(lowest, 62)))
  counts[size - 1] = 62
  loop {
    found = ranking.least_certain(counts)
    expect found == plain_least_certain(counts)
    square = found else break
    counts[square] = if rng.below(4) == 0 { counts[square] - 1 } else { 1 }
    counts[rng.below(size)] /= 2

    var raised = Int(rng.below(4) == 0)
    if bursts > 0 and rng.below(100) == 0 { (raised, bursts) = (3 * most_recent, bursts - 1) }
    for _ in 0..raised {
      gaining = rng.below(size)
      ranking.watch(gaining, counts)
      counts[gaining] = u8(rng.between(counts[gaining], 62))
    }

    if rng.below(2) == 0 { ranking.tidy(counts) }
  }
}
