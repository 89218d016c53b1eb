// Where a quilt's squares are in the board's list.
//
// They're in reading order. There's padding above, below and between the rows, so each of them has
// four neighbours in the list. Claims speak of columns and rows, and the lemmas here do the
// multiplying and dividing for them.
import ./fitting { neighbour }
import ./grid { Side }
import ./patch { Mask }

// No list can be longer than this, so it's the most squares that a board or a quilt can have.
pub const most_squares = 1 << 48

// The list has this many spare places at each end, where a window's row can overhang the padding.
pub const margin = 8

// The squares in columns `left..right` of rows `top..bottom`.
pub data Area { left: Size, top: Size, right: Size, bottom: Size }

pub spec data Layout { width: Size, height: Size }

pub spec fn Layout.stride(self) -> Int { @width + 1 }

pub spec fn Layout.size(self) -> Int {
  opaque

  claim result >= 2 * margin

  @stride() * (@height + 2) + 2 * margin
}

pub spec fn Layout.square_at(self, x: Int, y: Int) -> Int {
  opaque
  margin + (y + 1) * @stride() + x
}

// The padding between the rows is column `width`.
pub spec fn Layout.column(self, square: Int) -> Int {
  opaque

  claim 0 <= result <= @width

  (square - margin).floor_mod(@stride())
}

pub spec fn Layout.row(self, square: Int) -> Int {
  opaque
  (square - margin).floor_div(@stride()) - 1
}

pub spec fn Layout.has_place(self, x: Int, y: Int) -> Bool { 0 <= x < @width and 0 <= y < @height }

// Whether the square is one of the quilt's, and not part of the padding.
pub spec fn Layout.has(self, square: Int) -> Bool { @has_place(@column(square), @row(square)) }

pub spec fn Layout.has_area(self, area: Area) -> Bool {
  area.left <= area.right <= @width and area.top <= area.bottom <= @height
}

pub spec fn Layout.is_in(self, square: Int, area: Area) -> Bool {
  area.left <= @column(square) < area.right and area.top <= @row(square) < area.bottom
}

// Whether it's a square of the quilt that's at most `radius` rows and columns from the center.
pub spec fn Layout.is_near(self, square: Int, center: Int, radius: Int) -> Bool {
  @has(square)
    and -radius <= @column(square) - @column(center) <= radius
    and -radius <= @row(square) - @row(center) <= radius
}

// Whether there are `depth` or more squares between this one and each edge of the quilt.
pub spec fn Layout.is_inland(self, square: Int, depth: Size) -> Bool {
  depth <= @column(square) < @width - depth and depth <= @row(square) < @height - depth
}

// The board on which every square of the quilt has these choices.
pub spec fn Layout.filled(self, choices: Mask) -> [Mask] {
  opaque

  claim result.size == @size()
  claim every square in 0..@size() {
    result[square] == if @has(square) { choices } else { 0 }
  }

  range_list(0, @size()).map(square => if @has(square) { choices } else { Mask(0) })
}

// Each square of the quilt has a choice, and the padding has none.
pub spec fn Layout.is_padded(self, choices: [Mask]) -> Bool {
  choices.size == @size()
    and every square in 0..choices.size { (choices[square] != 0) == @has(square) }
}

// A square is at its own column and row.
pub proof fn Layout.finds(self, square: Int) {
  claim @square_at(@column(square), @row(square)) == square
  claim if @has(square) { @stride() <= square < @size() - @stride() }
}

// A column and a row lead to the square that has them, or to the padding if they're just outside.
pub proof fn Layout.places(self, x: Int, y: Int) {
  require -1 <= x <= @width, -1 <= y <= @height

  spec square = @square_at(x, y)
  claim margin - 1 <= square <= @size() - margin - 1
  claim @has(square) == @has_place(x, y)
  claim if x >= 0 { @column(square) == x and @row(square) == y }
  claim if @has_place(x, y) { @stride() <= square < @size() - @stride() }
}

// The squares from one column to another in a row are a run of the list.
pub proof fn Layout.has_run(self, left: Int, right: Int, y: Int) {
  require 0 <= left <= right <= @width, 0 <= y < @height

  spec start = @square_at(0, y)
  claim 0 <= start and start + right <= @size()
  claim every square in 0..@size() {
    (start + left <= square < start + right)
      == (left <= @column(square) < right and @row(square) == y)
  }
}

// A neighbour in the list is the neighbour in the quilt, or else it's part of the padding.
pub proof fn Layout.steps(self, square: Int, side: Side) {
  require @has(square)

  spec next = neighbour(square, side, @stride())
  spec x = @column(square) + side.dx
  spec y = @row(square) + side.dy
  claim 0 <= square < @size() and 0 <= next < @size()
  claim @has(next) == @has_place(x, y)
  claim if @has(next) { @column(next) == x and @row(next) == y }
}
