// Draws a quilt as an SVG picture. Each kind of patch is drawn once, and the squares refer to it.
import ./grid { Grid }
import ./look { Colour, Look, Shape }
import ./patch { Patch }
import ./sample { Sample }

const side = 24     // The outlines below are for a square of this size.
const binding = 12  // This is the width of the strip around the quilt.
const binding_colour = 0x3b3340

table outline(shape: Shape) -> Str {
  :triangle => "M0 0H24L0 24Z"
  :fan      => "M0 0H24A24 24 0 0 1 0 24Z"
  :diamond  => "M12 0L24 12L12 24L0 12Z"
  :dot      => "M5 12A7 7 0 0 1 19 12A7 7 0 0 1 5 12Z"
  :band     => "M7 0H17V24H7Z"
  :bend     => "M7 0H17A17 17 0 0 1 0 17V7A7 7 0 0 0 7 0Z"
  :stub     => "M7 0H17V12A5 5 0 0 1 7 12Z"
  :cross    => "M7 0H17V7H24V17H17V24H7V17H0V7H7Z"
}

// Passes the picture to `add` in pieces, since it's much larger than the quilt.
pub fn draw<E>(quilt: Grid, sample: Sample, add: fn([u8]) fails E) {
  width = quilt.width * side + 2 * binding
  height = quilt.height * side + 2 * binding
  add(`<svg xmlns="http://www.w3.org/2000/svg"`)
  add(" viewBox=\"{-binding} {-binding} {width} {height}\">\n<defs>\n")
  for kind in Set.of(quilt.patches).keys().sorted() { add(definition(kind, sample.look_of(kind))) }
  add("</defs>\n<rect x=\"{-binding}\" y=\"{-binding}\" width=\"{width}\" height=\"{height}\"")
  add(" rx=\"4\" fill=\"{hex(binding_colour)}\"/>\n")

  var row = ""
  for y in 0..quilt.height {
    row.clear()
    row.add("<g transform=\"translate(0 {y * side})\">")
    for x, kind in quilt.row(y) { row.add("<use href=\"#p{kind}\" x=\"{x * side}\"/>") }
    row.add("</g>\n")
    add(row)
  }

  add(stitches(quilt))
  add("</svg>\n")
}

fn definition(kind: Patch, look: Look) -> Text {
  var group = "<g id=\"p{kind}\">"

  // With soft edges, the binding would show through between squares at some zooms.
  group.add("<rect width=\"{side}\" height=\"{side}\" shape-rendering=\"crispEdges\"")
  group.add(" fill=\"{hex(look.ground)}\"/>")
  if look.figure is some(figure) {
    group.add("<path d=\"{outline(figure.shape)}\" fill=\"{hex(figure.colour)}\"")
    group.add(" transform=\"rotate({figure.turn} {side / 2} {side / 2})\"/>")
  }

  group + "</g>\n"
}

// A dashed line along every seam, in a grey that shows on both light and dark fabric.
fn stitches(quilt: Grid) -> Text {
  var lines = ""
  for y in 1..quilt.height { lines.add("M0 {y * side}H{quilt.width * side}") }
  for x in 1..quilt.width { lines.add("M{x * side} 0V{quilt.height * side}") }
  style = `fill="none" stroke="#888888" stroke-opacity="0.4" stroke-dasharray="3 3"`
  "<path d=\"{lines}\" {style}/>\n"
}

fn hex(colour: Colour) -> Text { "#{colour.hex(6)}" }
