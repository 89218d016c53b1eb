import random
import ./plain { letters }

test "a border is as deep on all four sides, and fills the corners" {
  pattern = Grid { width: 3, height: 2, patches: [1, 2, 3, 4, 5, 6] }
  expect letters(Border { kind: 0, depth: 2 }.surround(pattern)).lines()
    == ["aaaaaaa", "aaaaaaa", "aabcdaa", "aaefgaa", "aaaaaaa", "aaaaaaa"]
}

test "a border is as it would be if it were added a ring at a time" (seed: u64, kind: Patch) {
  var rng = random.new(seed)
  pattern = plain.random_sample(edit rng, 20)
  border = Border { kind, depth: rng.between(1, 9) }
  expect border.surround(pattern) == plain.bordered(pattern, border)
}
