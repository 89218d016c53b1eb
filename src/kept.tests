import ./grid { Grid }
import ./plain { letters }

const abc: Mask = 0b111

test "comments, blank lines, indentation and Windows line ends are passed over" {
  expect parse("\u{feff}# A comment\r\n\r\n  a. \r\n # z\n\t.c", abc)
    == Kept { width: 2, height: 2, squares: [0, none, none, 2] }
}

test "a mistake is reported with its line" {
  expect parse("ab\n\n...\n", abc) fails Error.at_line(3, :uneven_row)
  expect parse("ab\na\n", abc) fails Error.at_line(2, :uneven_row)
  expect parse("# a\nab\nad\n", abc) fails Error.at_line(3, :not_in_sample(NotInSample { kind: 3 }))
  expect parse(each("", " \n", "# ab\n"), abc) fails Error.no_rows
}

test "a row has nothing but names and dots" {
  expect parse("abc\n" + each("a b", "ab#", "aé", "a-b"), abc) fails Error.at_line(2, :bad_name)
}

test "a printed quilt is kept whole" (first: Patch, rest: List<Patch>) {
  patches = [first] + rest
  for width in 1..=patches.size {
    height = patches.size / width
    quilt = Grid { width, height, patches: patches[..width * height] }
    kept = parse(letters(quilt), quilt.patches_used())
    for y in -1..=height {
      for x in -1..=width { expect kept.get(x, y) == quilt.get(x, y) }
    }
  }
}

test "no text makes it panic" (text: Text, in_sample: Mask) {
  _ = parse(text, in_sample) catch _ { return }
}
