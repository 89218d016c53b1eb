// Reads a sample. It has a line of patch names for each row, and may say what the patches look
// like:
//
//     fabric navy #23395b
//     fabric cream #f6efdf
//     patch a plain cream
//     patch b triangle navy cream 90
//     aab
//     aba
import ./grid { Grid }
import ./look { Colour, Figure, Look, Shape, Turn }
import ./patch { Patch }
import ./rows { Rows, Uneven }

pub data Sample { grid: Grid, looks: Map<Patch, Look> }

pub fn Sample.look_of(self, each_patch: Patch) -> Look {
  @looks.get(each_patch) else look.undescribed(each_patch)
}

pub table Problem | message: LogLine {
  bad_name        | "a patch's name is one letter or digit: a to z, A to Z or 0 to 9"
  uneven_row      | rows.uneven_message
  bad_line        | "expected a row with no spaces, or a line that begins with fabric or patch"
  bad_fabric      | "expected fabric NAME #RRGGBB"
  bad_patch       | "expected patch NAME plain FABRIC, or patch NAME SHAPE FABRIC GROUND [TURN]"
  bad_shape       | "the shapes are triangle, fan, diamond, dot, band, bend, stub and cross"
  bad_turn        | "a turn is 0, 90, 180 or 270"
  unknown_fabric  | "no earlier line names that fabric"
  repeated        | "an earlier line already describes that"
}

pub type Error = no_rows | at_line(Int, Problem)

pub Error is Shown {
  fn text(self) -> LogLine {
    match self {
      :no_rows => "the sample has no rows of patches"
      :at_line(number, problem) => "line {number} of the sample: {problem.message}"
    }
  }
}

// What has been read so far.
type Reader {
  rows: Rows<Patch> = Rows {},
  fabrics: Map<Text, Colour> = Map(),
  looks: Map<Patch, Look> = Map(),
}

pub fn parse(text: Str) -> Sample {
  var reader = Reader {}
  rows.each_line(text, (number, line) => {
    reader.read_line(line) catch problem { fail Error.at_line(number, problem) }
  })

  Rows { width, height, squares } = take reader.rows
  if height == 0 { fail Error.no_rows }
  Sample { grid: Grid { width, height, patches: squares }, looks: reader.looks }
}

fn Reader.read_line(edit self, line: Str) {
  words = line.words().list()
  match words {
    [row] => @read_row(row)
    ["fabric", ..] => @read_fabric(words[1..])
    ["patch", ..] => @read_patch(words[1], words[2..])
    else => fail Problem.bad_line
  }
}

fn Reader.read_row(edit self, row: Str) {
  @rows.add(row, parse_patch) catch Uneven(_) { fail Problem.uneven_row }
}

fn parse_patch(letter: Char) -> Patch { patch.named(letter) else fail Problem.bad_name }

fn Reader.read_fabric(edit self, words: [Str]) {
  [name, colour] = words else fail Problem.bad_fabric
  if @fabrics.has(name) { fail Problem.repeated }
  @fabrics[name] = look.parse_colour(colour) else fail Problem.bad_fabric
}

fn Reader.read_patch(edit self, name: Str, words: [Str]) {
  [letter] = name.char_list() else fail Problem.bad_name
  described = parse_patch(letter)
  if @looks.has(described) { fail Problem.repeated }
  @looks[described] = match words {
    ["plain", ground] => Look { ground: @fabric(ground) }
    ["plain", ..] => fail Problem.bad_patch
    [shape, fabric, ground] => @shaped(shape, fabric, ground, "0")
    [shape, fabric, ground, turn] => @shaped(shape, fabric, ground, turn)
    else => fail Problem.bad_patch
  }
}

fn Reader.shaped(self, shape: Str, fabric: Str, ground: Str, turn: Str) -> Look {
  degrees = turn.to_int() else fail Problem.bad_turn
  figure = Figure {
    shape: Shape.from_name(shape) else fail Problem.bad_shape,
    colour: @fabric(fabric),
    turn: Turn.of(degrees) else fail Problem.bad_turn,
  }

  Look { ground: @fabric(ground), figure }
}

fn Reader.fabric(self, name: Str) -> Colour { @fabrics.get(name) else fail Problem.unknown_fabric }
