import random
import ./plain { letters }

test "a border is as deep on all four sides, and fills the corners" {
  pattern = Grid { width: 3, height: 2, patches: [1, 2, 3, 4, 5, 6] }
  expect letters(Border { kind: 0, depth: 2 }.surround(pattern)).lines()
    == ["aaaaaaa", "aaaaaaa", "aabcdaa", "aaefgaa", "aaaaaaa", "aaaaaaa"]
}

test "a border is as it would be if it were added a ring at a time" (seed: u64, kind: Patch) {
  var rng = random.new(seed)
  pattern = plain.random_sample(edit rng, 20)
  border = Border { kind, depth: rng.between(1, 9) }
  expect border.surround(pattern) == plain.bordered(pattern, border)
}

test "a border is a patch's name and a depth" {
  expect parse(each("b,12", "b,012"), 0b11) == Border { kind: 1, depth: 12 }
  expect parse("9,1", patch.only(61)) == Border { kind: 61, depth: 1 }
}

test "anything else is malformed" {
  for text in ["", "a", "3", ",", "a,", ",1", "a1", "ab,1", ".,1", "é,1", " a,1", "a,1,", "a,1,1"] {
    expect parse(text, 0b11) fails :malformed
  }

  for depth in ["-1", "+1", " 1", "1 ", "1.0", "1_0", "1e1", "0x1", "b", "٣"] {
    expect parse("a,{depth}", 0b11) fails :malformed
  }
}
