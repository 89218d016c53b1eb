// A rectangle of patches. A sample is one, and so is a finished quilt.
import ./patch { Patch }

// The patches are in reading order.
pub data Grid { width: Size, height: Size, patches: List<Patch> }
  where width >= 1, height >= 1, patches.size == width * height

pub fn Grid.row(self, y: Int) -> [Patch] {
  require 0 <= y < @height

  @patches[y * @width..(y + 1) * @width]
}

// Returns a line of names for each row, which can be read back as a sample.
pub fn Grid.letters(self) -> Text {
  var letters = ""
  for y in 0..@height {
    for each_patch in @row(y) { letters.push_char(patch.name(each_patch)) }
    letters.push('\n')
  }

  letters
}

expect Grid { width: 2, height: 2, patches: [0, 1, 26, 61] }.letters() == "ab\nA9\n"
