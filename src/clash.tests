import ./fixtures { grid_of }
import ./kept
import ./patch { Mask }

const only_o: Mask = 1 << 14

// The quilt is `spare` squares wider and higher than the rows.
fn clash_in(rows: Str, edge: Mask? = none, spare: Size = 0) -> Text? {
  given = grid_of("oooo\noabo\nocdo\noooo")
  squares = kept.parse(rows, given.patches_used())
  (width, height) = (squares.width + spare, squares.height + spare)
  found = try first(Plan { width, height, seed: 1, edge, kept: squares }, given)
  "{found}".trim_prefix("no quilt can keep ").replace(" of the kept file", "")
}

test "squares that make the sample's seams, or none, don't clash" {
  expect clash_in(each("oab\nocd", "a.a", "a.\n.a", ".a\na.", "...")) is none
}

test "a seam that the sample lacks is blamed on the earlier of its squares" {
  expect clash_in(".ba")
    == "row 1, column 2: the sample has no seam with patch a to the right of patch b"
  expect clash_in("..a\nbao")
    == "row 1, column 3: the sample has no seam with patch o below patch a"
}

test "the edge is the quilt's, and squares are counted in the file" {
  expect clash_in("ab\ncd", only_o)
    == "row 1, column 1: it's on the edge, and --edge doesn't allow patch a"
  expect clash_in("ab\ncd", only_o, 1)
    == "row 1, column 1: it's on the edge, and --edge doesn't allow patch a"
  expect clash_in("..\n.d", only_o, 1) is none
  expect clash_in("ab\ncd", only_o, 2) is none
}

test "the first square is named, whichever its reason" {
  expect clash_in("....\n.aa.\n...a", only_o)?.starts_with("row 2, column 2: the sample") == true
  expect clash_in("...a\n.aa.\n....", only_o)?.starts_with("row 1, column 4: it's on") == true
}
