test "comments, blank lines, indentation and Windows line ends are passed over" {
  expect parse("\u{feff}# A comment\r\n\r\n  ab \r\nA9").grid
    == Grid { width: 2, height: 2, patches: [0, 1, 26, 61] }
}

test "a mistake is reported with its line" {
  expect parse("ab\n\nabc\n") fails Error.at_line(3, :uneven_row)
  expect parse("ab\na\n") fails Error.at_line(2, :uneven_row)
  expect parse("ab\na.\n") fails Error.at_line(2, :bad_name)
  expect parse("ab\né\n") fails Error.at_line(2, :bad_name)
  expect parse(each("", "\n", "# ab\n")) fails Error.no_rows
}

test "a printed grid reads back the same" (first: Patch, rest: List<Patch>) {
  patches = [first] + rest
  for width in 1..=patches.size {
    height = patches.size / width
    grid = Grid { width, height, patches: patches[..width * height] }
    expect parse(grid.letters()).grid == grid
  }
}

test "no text makes it panic" (text: Text) {
  _ = parse(text) catch _ { return }
}
