// Reads the letters of --edge.
import ./patch { Mask, NotInSample }

pub type Error = empty | bad_name | not_in_sample(NotInSample)

pub Error is Shown {
  fn text(self) -> LogLine {
    match self {
      :empty => "--edge needs at least one patch"
      :bad_name => "--edge takes only the names of patches: a to z, A to Z or 0 to 9"
      :not_in_sample(missing) => "--edge: {missing}"
    }
  }
}

pub fn parse(letters: Str, in_sample: Mask) -> Mask {
  if letters.is_empty() { fail Error.empty }
  var edge: Mask = 0
  for letter in letters.chars {
    kind = patch.named(letter) else fail Error.bad_name
    patch.check_in_sample(kind, in_sample) catch missing { fail Error.not_in_sample(missing) }
    edge = patch.with_patch(edge, kind)
  }

  edge
}

test "order and repeats don't matter" { expect parse(each("ac", "ca", "acca"), 0b111) == 0b101 }
