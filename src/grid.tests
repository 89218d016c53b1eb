import random
import ./plain

fn written(grid: Grid) -> Text {
  var letters = List<u8>()
  grid.write_letters(line => letters.extend(line))
  letters.utf8_lossy()
}

expect written(Grid { width: 2, height: 2, patches: [0, 1, 26, 61] }) == "ab\nA9\n"

test "a row is spelled as it would be a patch at a time" (seed: u64) {
  var rng = random.new(seed)
  (width, height) = (rng.between(1, 150), rng.between(1, 3))
  grid = Grid { width, height, patches: List.filled_by(width * height, _ => Patch(rng.below(62))) }
  expect written(grid) == plain.letters(grid)
}
