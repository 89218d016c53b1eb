// Reads the letters of --edge.
import ./patch { Mask, Patch }

pub type Error = empty | bad_name | not_in_sample(Patch)

pub Error is Shown {
  fn text(self) -> LogLine {
    match self {
      :empty => "--edge needs at least one patch"
      :bad_name => "--edge takes only the names of patches: a to z, A to Z or 0 to 9"
      :not_in_sample(kind) => "--edge: patch {patch.name(kind)} is in none of the sample's rows"
    }
  }
}

pub fn parse(letters: Str, in_sample: Mask) -> Mask {
  if letters.is_empty() { fail Error.empty }
  var edge: Mask = 0
  for letter in letters.chars {
    kind = patch.named(letter) else fail Error.bad_name
    if not patch.has(in_sample, kind) { fail Error.not_in_sample(kind) }
    edge = patch.with_patch(edge, kind)
  }

  edge
}

test "order and repeats don't matter" { expect parse(each("ac", "ca", "acca"), 0b111) == 0b101 }
