// The squares that a quilter keeps. They're read from rows of patches, with a dot for each square
// that's to be grown:
//
//     .bc.
//     defg
import ./layout { Area }
import ./patch { Mask, NotInSample, Patch }
import ./rows { Rows, Uneven }

// The squares are in reading order, with none for a dot. Without a kept file there are no squares.
pub data Kept { width: Size = 0, height: Size = 0, squares: List<Patch?> = [] }
  where squares.size == width * height

// Returns none for a dot, and for a place that's outside the file.
pub fn Kept.get(self, x: Int, y: Int) -> Patch? {
  claim never panics

  if 0 <= x < @width and 0 <= y < @height { @squares[y * @width + x] } else { none }
}

// The same file, with dots for all but its first `count` squares.
pub fn Kept.first(self, count: Size) -> Kept {
  claim never panics
  claim result.width == @width and result.height == @height
  claim every at, square in result.squares {
    square == if at < count { @squares[at] } else { none }
  }

  var fewer = copy self
  fewer.squares[min(count, @squares.size)..].fill(none)
  fewer
}

// Turns the squares of the area into dots.
pub fn Kept.clear(edit self, area: Area) {
  require area.left <= area.right <= @width, area.bottom <= @height
  claim every y in 0..@height {
    every x in 0..@width {
      is_inside = area.left <= x < area.right and area.top <= y < area.bottom
      @get(x, y) == if is_inside { none } else { (old self).get(x, y) }
    }
  }

  for y in area.top..area.bottom {
    @squares[y * @width + area.left..y * @width + area.right].fill(none)
  }
}

pub type Problem = bad_name | uneven_row | not_in_sample(NotInSample)

fn Problem.message(self) -> LogLine {
  match self {
    :bad_name => "a row has only dots and the names of patches: a to z, A to Z or 0 to 9"
    :uneven_row => rows.uneven_message
    :not_in_sample(missing) => "{missing}"
  }
}

pub type Error = no_rows | at_line(Int, Problem)

pub Error is Shown {
  fn text(self) -> LogLine {
    match self {
      :no_rows => "the kept file has no rows of patches"
      :at_line(number, problem) => "line {number} of the kept file: {problem.message()}"
    }
  }
}

pub fn parse(text: Str, in_sample: Mask) -> Kept {
  var so_far = Rows<Patch?> {}
  rows.each_line(text, (number, row) => {
    so_far.add(row, letter => parse_square(letter, in_sample)) catch e {
      match e {
        Problem(problem) => fail Error.at_line(number, problem)
        Uneven(_) => fail Error.at_line(number, :uneven_row)
      }
    }
  })

  Rows { width, height, squares } = take so_far
  if height == 0 { fail Error.no_rows }
  Kept { width, height, squares }
}

fn parse_square(letter: Char, in_sample: Mask) -> Patch? {
  if letter == '.' { return none }
  kind = patch.named(letter) else fail Problem.bad_name
  patch.check_in_sample(kind, in_sample) catch missing { fail Problem.not_in_sample(missing) }
  kind
}
