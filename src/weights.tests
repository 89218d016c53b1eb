import ./plain

fn check_tickets<bytes>(seed: u64) {
  var rng = random.new(seed)
  kinds = min(8 * bytes, 62)
  sample = plain.random_sample(edit rng, kinds, below: kinds)
  choices = rng.next() >> 2
  weights = Weights.new<bytes>(sample)
  owners = List.filled_by(weights.total(choices), ticket => weights.owner_of(ticket, choices))
  listed = plain.listed(choices)
  expect owners == sample.patches.filter(each_patch => listed.has(each_patch)).sorted()
}

test "each choice holds one ticket for each time that it's in the sample" (seed: u64) {
  check_tickets<2>(seed)
  check_tickets<5>(seed)
  check_tickets<8>(seed)
}
