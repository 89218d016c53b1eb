import ./plain { letters }

test "comments, blank lines, indentation and Windows line ends are passed over" {
  expect parse("\u{feff}# A comment\r\n\r\n  ab \r\nA9").grid
    == Grid { width: 2, height: 2, patches: [0, 1, 26, 61] }
}

test "a mistake is reported with its line" {
  expect parse("ab\n\nabc\n") fails Error.at_line(3, :uneven_row)
  expect parse("ab\na\n") fails Error.at_line(2, :uneven_row)
  expect parse("ab\na.\n") fails Error.at_line(2, :bad_name)
  expect parse("ab\né\n") fails Error.at_line(2, :bad_name)
  expect parse(each("", "\n", "# ab\n")) fails Error.no_rows
}

test "a printed grid reads back the same" (first: Patch, rest: List<Patch>) {
  patches = [first] + rest
  for width in 1..=patches.size {
    height = patches.size / width
    grid = Grid { width, height, patches: patches[..width * height] }
    expect parse(letters(grid)).grid == grid
  }
}

test "no text makes it panic" (text: Text) {
  _ = parse(text) catch _ { return }
}

const fabrics = "fabric navy #000080\nfabric cream #ffffee\npatch a plain cream\n"

test "a patch is plain, shaped, or not described" {
  sample = parse(fabrics + "patch b fan navy cream 270\npatch c dot cream navy\nabcd")
  expect sample.look_of(0) == Look { ground: 0xffffee }
  expect sample.look_of(1)
    == Look { ground: 0xffffee, figure: Figure { shape: :fan, colour: 0x80, turn: 270 } }
  expect sample.look_of(2)
    == Look { ground: 0x80, figure: Figure { shape: :dot, colour: 0xffffee, turn: 0 } }
  expect sample.look_of(3) == look.undescribed(3)
}

test "a keyword by itself is a row" { expect letters(parse("patch").grid) == "patch\n" }

test "a mistake in a description is reported" {
  (line, problem) = each(
    ("a b", Problem.bad_line),
    ("fabric red", Problem.bad_fabric),
    ("fabric red crimson", Problem.bad_fabric),
    ("fabric navy #000000", Problem.repeated),
    ("patch a plain navy", Problem.repeated),
    ("patch bb plain navy", Problem.bad_name),
    ("patch ! plain navy", Problem.bad_name),
    ("patch b", Problem.bad_patch),
    ("patch b plain navy cream", Problem.bad_patch),
    ("patch b fan navy", Problem.bad_patch),
    ("patch b star navy cream", Problem.bad_shape),
    ("patch b fan navy cream 45", Problem.bad_turn),
    ("patch b fan navy red", Problem.unknown_fabric),
  )
  expect parse("{fabrics}{line}\nab") fails Error.at_line(4, problem)
}

test "the message for an unknown shape lists them all" {
  expect Shape.all.all(shape => "{Problem.bad_shape.message}".contains(shape.name))
}
