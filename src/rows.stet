// Reads what a sample and a kept file have in common: rows of letters, among blanks and comments.

// Passes on each line that isn't blank or a comment, trimmed, with its number in the file.
pub fn each_line<E>(text: Str, handle: fn(Int, Str) fails E) {
  for index, untrimmed in text.trim_prefix("\u{feff}").lines() {
    line = untrimmed.trim()
    if not (line.is_empty() or line.starts_with("#")) { handle(index + 1, line) }
  }
}

// The rows that have been read so far. The squares are in reading order.
pub data Rows<T> { width: Size = 0, height: Size = 0, squares: List<T> = [] }

pub data Uneven {}

pub const uneven_message: LogLine = "this row isn't as long as the first"

// A mistake in a letter is reported ahead of one in the row's length.
pub fn Rows.add<T, E>(edit self, row: Str, square_of: fn(Char) -> T fails E) {
  for letter in row.chars { @squares.push(square_of(letter)) }

  if @height == 0 { @width = row.size }
  if row.size != @width { fail Uneven {} }
  @height += 1
}
