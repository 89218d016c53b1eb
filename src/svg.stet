// Draws a quilt as an SVG picture. Each kind of patch is drawn once, and the squares refer to it.
import ./grid { Grid }
import ./look { Colour, Look, Shape }
import ./patch { Patch }
import ./sample { Sample }

const side = 24     // The outlines below are for a square of this size.
const binding = 12  // This is the width of the strip around the quilt.
const binding_colour = 0x3b3340

table outline(shape: Shape) -> Str {
  :triangle => "M0 0H24L0 24Z"
  :fan      => "M0 0H24A24 24 0 0 1 0 24Z"
  :diamond  => "M12 0L24 12L12 24L0 12Z"
  :dot      => "M5 12A7 7 0 0 1 19 12A7 7 0 0 1 5 12Z"
  :band     => "M7 0H17V24H7Z"
  :bend     => "M7 0H17A17 17 0 0 1 0 17V7A7 7 0 0 0 7 0Z"
  :stub     => "M7 0H17V12A5 5 0 0 1 7 12Z"
  :cross    => "M7 0H17V7H24V17H17V24H7V17H0V7H7Z"
}

// Passes the picture to `add` in pieces, since it's much larger than the quilt.
pub fn draw<E>(quilt: Grid, sample: Sample, add: fn([u8]) fails E) {
  width = quilt.width * side + 2 * binding
  height = quilt.height * side + 2 * binding
  add(`<svg xmlns="http://www.w3.org/2000/svg"`)
  add(" viewBox=\"{-binding} {-binding} {width} {height}\">\n<defs>\n")
  used = quilt.patches_used()
  for kind in 0..patch.kinds {
    if patch.has(used, kind) { add(definition(Patch(kind), sample.look_of(Patch(kind)))) }
  }

  add("</defs>\n<rect x=\"{-binding}\" y=\"{-binding}\" width=\"{width}\" height=\"{height}\"")
  add(" rx=\"4\" fill=\"{hex(binding_colour)}\"/>\n")

  draw_squares(quilt, add)
  add(stitches(quilt))
  add("</svg>\n")
}

// Each call of `add` may be a write of its own, so it gets about this many bytes at once.
const batch_size = 1 << 16
const squares_in_a_run = 256

// A square is written as two phrases, one for its patch and one for its column.
fn draw_squares<E>(quilt: Grid, add: fn([u8]) fails E) {
  openings = List.filled_by(patch.kinds, kind => Phrase.of("<use href=\"#p{kind}\" x=\""))
  closings = List.filled_by(quilt.width, x => Phrase.of("{x * side}\"/>"))
  var batch = List<u8>(), run = [u8(0); squares_in_a_run * 2 * phrase_room]
  batch.reserve(batch_size + run.size)
  for y in 0..quilt.height {
    batch.extend("<g transform=\"translate(0 {y * side})\">")
    for left in 0..quilt.width by squares_in_a_run {
      right = min(left + squares_in_a_run, quilt.width)
      size = write_squares(quilt.row(y)[left..right], openings, closings[left..right], edit run)
      batch.extend(run[..size])
      if batch.size >= batch_size {
        add(batch)
        batch.clear()
      }
    }

    batch.extend("</g>\n")
  }

  add(batch)
}

// There's room for an opening, and for a closing with any Int in it.
const phrase_room = 24

// A short text that's padded to a fixed size, so that it's copied with no loop and no branch.
data Phrase { padded: [u8; phrase_room], size: u8 }

fn Phrase.of(text: Str) -> Phrase {
  var padded = [u8(0); phrase_room]
  padded[..text.size].copy_from(text.bytes)
  Phrase { padded, size: u8(text.size) }
}

// Returns where the phrase ends. What's written next goes over its padding.
inline fn Phrase.write(self, edit out: [u8], at: Size) -> Size {
  out[at..at + phrase_room].copy_from(@padded)
  at + @size
}

// Returns how many bytes it wrote.
fn write_squares(row: [Patch], openings: [Phrase], closings: [Phrase], edit out: [u8]) -> Size {
  require openings.size == patch.kinds, closings.size == row.size

  var end: Size = 0
  for x, kind in row {
    end = openings[kind].write(edit out, end)
    end = closings[x].write(edit out, end)
  }

  end
}

fn definition(kind: Patch, look: Look) -> Text {
  var group = "<g id=\"p{kind}\">"

  // With soft edges, the binding would show through between squares at some zooms.
  group.add("<rect width=\"{side}\" height=\"{side}\" shape-rendering=\"crispEdges\"")
  group.add(" fill=\"{hex(look.ground)}\"/>")
  if look.figure is some(figure) {
    group.add("<path d=\"{outline(figure.shape)}\" fill=\"{hex(figure.colour)}\"")
    group.add(" transform=\"rotate({figure.turn} {side / 2} {side / 2})\"/>")
  }

  group + "</g>\n"
}

// A dashed line along every seam, in a grey that shows on both light and dark fabric.
fn stitches(quilt: Grid) -> Text {
  var lines = ""
  for y in 1..quilt.height { lines.add("M0 {y * side}H{quilt.width * side}") }
  for x in 1..quilt.width { lines.add("M{x * side} 0V{quilt.height * side}") }
  style = `fill="none" stroke="#888888" stroke-opacity="0.4" stroke-dasharray="3 3"`
  "<path d=\"{lines}\" {style}/>\n"
}

fn hex(colour: Colour) -> Text { "#{colour.hex(6)}" }
