// Grows a quilt from a sample, by settling one square at a time.
part proofs/quilter

import random
import ./board { Board, Square }
import ./fitting { fits, is_narrowing, is_stable, is_stable_at, is_subset, neighbour }
import ./grid { Grid, Side }
import ./layout { Layout }
import ./palette { Palette }
import ./patch { Mask }
import ./ranking { Ranking }
import ./retries { Retries }
import ./seams
import ./unions { Unions }
import ./weights { Weights }

pub type Length = Int where 1 <= it, "has to be at least 1"

pub const default_retries = 1000

// `retries` is how many times each block of the quilt may be unpicked.
pub data Plan { width: Length, height: Length, seed: u64, retries: Size = default_retries }
  where can_be_held(width, height)

pub type Failure =
  | impossible                  // No quilt of this size has only the sample's seams.
  | dead_end(x: Size, y: Size)  // The search gave up here. Another seed may do better.

pub Failure is Shown {
  fn text(self) -> LogLine {
    match self {
      :impossible => "no quilt of that size can be made from this sample's seams"
      :dead_end(x, y) => "gave up at a dead end near row {y + 1}, column {x + 1}; try another --seed or more --retries"
    }
  }
}

// Whether a list can be long enough for the board and its border. Memory runs out well before that.
pub fn can_be_held(width: Length, height: Length) -> Bool {
  (i128(width) + 1) * (i128(height) + 2) <= 1 << 48
}

// No quilt of the plan's size has only the sample's patches and seams.
pub spec fn is_impossible(plan: Plan, sample: Grid) -> Bool {
  every quilt: Grid {
    if quilt.width == plan.width and quilt.height == plan.height {
      not quilt.is_in_style_of(sample)
    }
  }
}

// It uses no ports, so the quilt depends on nothing but the sample and the plan.
pub fn grow(sample: Grid, plan: Plan) -> Grid uses nothing {
  claim if succeeds { result.width == plan.width and result.height == plan.height }
  claim if succeeds {
    every side: Side { result.seams_are_in(sample, side) }
  }

  claim if fails :impossible { is_impossible(plan, sample) }

  palette = Palette.of(sample)
  proof no_board_no_quilt(plan, palette, sample)
  quilt = match palette.mask_bytes() {
    1 | 2 => search<2>(palette, plan)
    3 => search<3>(palette, plan)
    4 => search<4>(palette, plan)
    5 => search<5>(palette, plan)
    else => search<8>(palette, plan)
  }

  if not seams.all_in_sample(quilt, sample) { panic("a seam isn't in the sample") }
  quilt
}

// It's compiled for each size of mask, so that the hot loops only look up the bytes that are in
// use.
simd fn search<bytes>(palette: Palette, plan: Plan) -> Grid {
  claim if succeeds { result.width == plan.width and result.height == plan.height }
  claim if fails :impossible { has_no_board(plan, palette.sample) }

  var quilter = Quilter.start<bytes>(palette.sample, plan)
  while quilter.next_square() is some(square) { quilter.settle(square) }
  (take quilter.board).into_quilt(palette.originals)
}

type Quilter<bytes> {
  unions: Unions<bytes>,
  weights: Weights<bytes>,
  board: Board<bytes>,
  ranking: Ranking,
  retries: Retries,
  rng: random.Rng,
}

fn Quilter.start<bytes>(sample: Grid, plan: Plan) -> Quilter<bytes> {
  claim if succeeds {
    result.board.width == plan.width and result.board.height == plan.height
  }

  claim if fails { has_no_board(plan, sample) }

  unions = Unions.new<bytes>(sample)
  board = Board.open(plan.width, plan.height, unions) else fail Failure.impossible
  ranking = Ranking.new(u8(sample.patches_used().count_ones()))
  Quilter {
    unions,
    weights: Weights.new<bytes>(sample),
    board,
    ranking,
    retries: Retries.new(plan.retries),
    rng: random.new(plan.seed),
  }
}

inline fn Quilter.next_square(edit self) -> Square? {
  square = try @ranking.least_certain(@board.counts)

  // Where picks are close together, each finds its squares in the cache already.
  if @ranking.coming_up() is some(later) and later - square > 32 { @board.prefetch_around(later) }
  square
}

// Each call takes a choice off the board or spends a retry, and only a retry puts choices back. So
// the search ends.
inline fn Quilter.settle(edit self, square: Square) {
  claim @board.layout() == (old self).board.layout()
  claim never fails :impossible

  picked = patch.only(@weights.pick(@board.choices_at(square), edit @rng))
  if @board.restrict(square, picked, @unions) {
    @ranking.tidy(@board.counts)
    return
  }

  // That patch leads to a dead end, so cross it off.
  if @board.restrict(square, ~picked, @unions) { return }

  // The others do too, so the mistake was made earlier, and probably nearby.
  (x, y) = @board.place_of(square)
  radius = @retries.spend(x, y) else fail Failure.dead_end(x, y)
  @unpick(square, radius)
}

inline fn Quilter.unpick(edit self, center: Square, radius: Size) {
  area = @board.area_around(center, radius)
  for y in area.top..area.bottom {
    for square in @board.square_at(area.left, y)..@board.square_at(area.right, y) {
      @ranking.watch(square, @board.counts[square])
    }
  }

  @board.unpick(center, radius, @unions)
  @ranking.tidy(@board.counts)
}
