fn kept_of(rows: Str) -> Kept { kept.parse(rows, 0b1111) }

fn redone(rectangles: [Str]) -> Kept {
  var squares = kept_of("abcd\nabcd\nabcd")
  for rectangle in rectangles { apply(rectangle, edit squares) }
  squares
}

test "a rectangle counts from 1, and includes its ends" {
  expect redone(["1,2,2,4"]) == kept_of("a...\na...\nabcd")
  expect redone(["3,1,3,1"]) == kept_of("abcd\nabcd\n.bcd")
  expect redone(["1,1,3,4"]) == kept_of("....\n....\n....")
}

test "rectangles may overlap" {
  expect redone(["1,1,2,2", "2,2,3,3", "1,1,2,2"]) == kept_of("..cd\n...d\na..d")
}

test "a malformed rectangle is refused" {
  rectangle = each(
    "",
    "1,1,1",
    "1,1,1,1,",
    "1,1,1,1,1",
    "1,,1,1",
    "1, 1,1,1",
    "a,1,1,1",
    "-1,1,1,1",
    "1,1,1,99999999999999999999",
  )
  expect redone([rectangle]) fails Error { problem: :malformed, .. }
}

test "a backwards rectangle is refused" {
  expect redone([each("2,1,1,1", "1,2,1,1")]) fails Error { problem: :backwards, .. }
}

test "a rectangle that isn't wholly inside the file is refused" {
  rectangle = each("0,1,1,1", "1,0,1,1", "1,1,4,4", "1,1,3,5")
  expect redone([rectangle]) fails Error { problem: :outside(4, 3), .. }
}
