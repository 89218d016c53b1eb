import ./plain

test "each choice holds one ticket for each time that it's in the sample" (seed: u64) {
  var rng = random.new(seed)
  sample = plain.random_sample(edit rng, 62)
  choices = rng.next() >> 2
  weights = Weights.new(sample)
  owners = List.filled_by(weights.total(choices), ticket => weights.owner_of(ticket, choices))
  listed = plain.listed(choices)
  expect owners == sample.patches.filter(each_patch => listed.has(each_patch)).sorted()
}
