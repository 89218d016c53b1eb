import random

fn picture_of(text: Str) -> Text {
  given = sample.parse(text)
  var picture = List<u8>()
  draw(given.grid, given, piece => picture.extend(piece))
  picture.utf8_lossy()
}

test "each patch that's used is defined once, and each square refers to its own" {
  text = """
    fabric navy #000080
    fabric cream #ffffee
    patch a plain cream
    patch b triangle navy cream 90
    patch c plain navy
    aab
    baa
    """
  expect picture_of(text).lines() == [
    `<svg xmlns="http://www.w3.org/2000/svg" viewBox="-12 -12 96 72">`,
    `<defs>`,
    `<g id="p0"><rect width="24" height="24" shape-rendering="crispEdges" fill="#ffffee"/></g>`,
    `<g id="p1"><rect width="24" height="24" shape-rendering="crispEdges" fill="#ffffee"/><path d="M0 0H24L0 24Z" fill="#000080" transform="rotate(90 12 12)"/></g>`,
    `</defs>`,
    `<rect x="-12" y="-12" width="96" height="72" rx="4" fill="#3b3340"/>`,
    `<g transform="translate(0 0)"><use href="#p0" x="0"/><use href="#p0" x="24"/><use href="#p1" x="48"/></g>`,
    `<g transform="translate(0 24)"><use href="#p1" x="0"/><use href="#p0" x="24"/><use href="#p0" x="48"/></g>`,
    `<path d="M0 24H72M24 0V48M48 0V48" fill="none" stroke="#888888" stroke-opacity="0.4" stroke-dasharray="3 3"/>`,
    `</svg>`,
  ]
}

test "a row's squares are as they would be if they were formatted one by one" (seed: u64) {
  var rng = random.new(seed)
  row = List.filled_by(
    rng.between(1, if seed % 16 == 0 { 3000 } else { 300 }),
    _ => Patch(rng.below(patch.kinds)),
  )
  var expected = "<g transform=\"translate(0 0)\">"
  for x, kind in row { expected.add("<use href=\"#p{kind}\" x=\"{x * 24}\"/>") }
  expect picture_of(row.map(kind => "{patch.name(kind)}").join("")).lines().has(expected + "</g>")
}
