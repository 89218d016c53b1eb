import ./fixtures { grid_of }

test "seams are learnt on each side, and don't wrap around the edges" {
  rows = grid_of("ab\ncd")
  expect neighbours(rows, :right)[..4] == [0b0010, 0, 0b1000, 0]
  expect neighbours(rows, :below)[..4] == [0b0100, 0b1000, 0, 0]
  expect neighbours(rows, :left)[..4] == [0, 0b0001, 0, 0b0100]
  expect neighbours(rows, :above)[..4] == [0, 0, 0b0001, 0b0010]
}

test "a seam that's mirrored or turned isn't the same seam" {
  expect all_in_sample(grid_of("aab"), grid_of("aaaab"))
  expect not all_in_sample(grid_of("ba"), grid_of("ab"))
  expect not all_in_sample(grid_of("a\nb"), grid_of("ab"))
  expect not all_in_sample(grid_of("b\na"), grid_of("a\nb"))
}
