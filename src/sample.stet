// Reads a sample, which has a line of patch names for each row.
import ./grid { Grid }
import ./patch { Patch }

pub data Sample { grid: Grid }

pub table Problem | message: LogLine {
  bad_name        | "a patch's name is one letter or digit: a to z, A to Z or 0 to 9"
  uneven_row      | "this row isn't as long as the first"
}

pub type Error = no_rows | at_line(Int, Problem)

pub Error is Shown {
  fn text(self) -> LogLine {
    match self {
      :no_rows => "the sample has no rows of patches"
      :at_line(number, problem) => "line {number} of the sample: {problem.message}"
    }
  }
}

// What has been read so far.
type Reader { width: Size = 0, height: Size = 0, patches: List<Patch> = [] }

pub fn parse(text: Str) -> Sample {
  var reader = Reader {}
  for index, line in text.trim_prefix("\u{feff}").lines() {
    reader.read_line(line.trim()) catch problem { fail Error.at_line(index + 1, problem) }
  }

  if reader.height == 0 { fail Error.no_rows }
  Sample { grid: Grid { width: reader.width, height: reader.height, patches: reader.patches } }
}

fn Reader.read_line(edit self, line: Str) {
  if line.is_empty() or line.starts_with("#") { return }
  @read_row(line)
}

fn Reader.read_row(edit self, row: Str) {
  for letter in row.chars {
    @patches.push(patch.named(letter) else fail Problem.bad_name)
  }

  if @height == 0 { @width = row.size }
  if row.size != @width { fail Problem.uneven_row }
  @height += 1
}
