// Grows a quilt from a sample, by settling one square at a time.
part proofs/border, proofs/quilter

import random
import ./allowed { Allowed }
import ./board { Board, Square, has_no_board, is_counted, is_quilt_of, is_settled }
import ./clash
import ./failure { Failure, border_meets_itself, is_impossible }
import ./fitting { fits, is_narrowing, is_stable, is_stable_at, is_subset, neighbour, weight }
import ./grid { Grid, Side }
import ./layout { Layout, most_squares }
import ./palette { Palette }
import ./patch { Mask, Patch }
import ./plan { Plan }
import ./ranking { Ranking }
import ./retries { Retries }
import ./seams
import ./unions { Unions }
import ./weights { Weights }

// It uses no ports, so the quilt depends on nothing but the sample and the plan.
pub fn grow(sample: Grid, plan: Plan) -> Grid uses nothing {
  claim never panics
  claim terminates

  // A quilt has only the sample's patches and seams, and the size, border, kept squares and edge
  // that were asked for.
  claim if succeeds { result.is_in_style_of(sample) }
  claim if succeeds { plan.is_met_by(result) }

  // It only says that there's none if that's so.
  claim if fails :impossible { is_impossible(plan, sample) }

  // If any kept square clashes, it names the first.
  claim if not clash.is_all_clear(plan, sample) {
    fails :kept_square(found) and clash.is_first(found, plan, sample)
  }

  // When it names a square, there really is no quilt. If that isn't for a clash, the square is
  // kept, and no quilt has both it and the kept squares before it.
  claim if fails :kept_square(found) {
    is_impossible(plan, sample)
      and if found.reason is :misfit {
        plan.kept.get(found.x, found.y) is not none
          and is_impossible(plan.keeping_first(found.y * plan.kept.width + found.x + 1), sample)
      } else {
        clash.is_first(found, plan, sample)
      }
  }

  // It only leaves the cause unnamed if that's neither a kept square nor the border's patch.
  claim if fails :impossible { is_impossible(plan.keeping_first(0), sample) }
  claim if fails :impossible { border_meets_itself(plan, sample) }

  // It names a border's patch just when that can't meet itself. Only a clash comes first.
  claim (fails :bad_border(_))
    == (clash.is_all_clear(plan, sample) and not border_meets_itself(plan, sample))
  claim if fails :bad_border(kind) { plan.border?.kind == kind and is_impossible(plan, sample) }

  // It only gives up where it was refused a retry, and the limit is the one that was asked for.
  claim if fails :dead_end(x, y) { Retries.spend(_, x, y) returned none }
  claim before Retries.spend(budget, _, _) { budget.limit == plan.retries }

  if failure.at_a_glance(plan, sample) is some(reason) { fail reason }

  palette = Palette.of(sample)
  allowed = Allowed.new(plan, palette, sample)
  proof no_board_no_quilt(allowed, palette, sample)

  // With only the first few kept squares too, no board means no quilt.
  prove every count: Size {
    if has_no_board(allowed.keeping_first(count), palette.sample) {
      is_impossible(plan.keeping_first(count), sample)
    }
  } by {
    no_board_no_quilt(allowed.keeping_first(count), palette, sample)
  }

  pattern = match palette.mask_bytes() {
    1 | 2 => search<2>(palette, allowed, proof_only(sample))
    3 => search<3>(palette, allowed, proof_only(sample))
    4 => search<4>(palette, allowed, proof_only(sample))
    5 => search<5>(palette, allowed, proof_only(sample))
    else => search<8>(palette, allowed, proof_only(sample))
  }

  spec inside = pattern
  quilt = if plan.border is some(border) { border.surround(pattern) } else { pattern }
  proof pattern_makes_quilt(inside, quilt, plan, sample)

  // The proof doesn't rest on the check below. It's cheap, and would catch a fault in the build.
  prove quilt.is_in_style_of(sample)
  if not seams.all_in_sample(quilt, sample) { panic("a seam isn't in the sample") }
  quilt
}

// It's compiled for each size of mask, so that the hot loops only look up the bytes that are in
// use.
simd fn search<bytes>(palette: Palette, take allowed: Allowed, sample: ProofOnly<Grid>) -> Grid {
  spec plan = (old allowed).plan
  proved require palette.originals.size <= 8 * bytes and allowed.is_for(palette, sample)
  claim never panics
  claim if succeeds { result.width == plan.width and result.height == plan.height }
  claim if fails Failure(reason) and reason is not :dead_end(_, _) {
    reason.explains_no_board(old allowed, palette.sample)
  } else {
    not has_no_board(old allowed, palette.sample)
  }

  claim if fails :dead_end(x, y) { Retries.spend(_, x, y) returned none }
  claim if succeeds {
    is_from_palette(result, palette) and plan.allows_pattern(result, sample)
  }

  unions = Unions.new<bytes>(palette.sample)
  opened = Board.open(allowed, unions) else fail failure.of_no_board(allowed, unions)
  var quilter = Quilter.start(opened, allowed, unions)
  while quilter.next_square() is some(square) {
    decreases (quilter.retries_left(), weight(quilter.board.choices()))
    invariant quilter.is_ready() and quilter.board.layout() == plan.layout()

    quilter.settle(square)
  }

  spec choices = quilter.board.choices()
  proof quilter.board.has_its_padding(palette.sample)
  proof is_finished(choices, plan.layout(), palette)
  quilt = (take quilter.board).into_quilt(palette.originals)
  proof board_is_a_quilt(quilt, choices, plan.layout(), palette)
  proof pattern_is_allowed(quilt, choices, old allowed, palette, sample)
  quilt
}

type Quilter<bytes> {
  unions: Unions<bytes>,
  weights: Weights<bytes>,
  allowed: Allowed,
  board: Board<bytes>,
  ranking: Ranking,
  retries: Retries,
  rng: random.Rng,
}
  claim @weights.patches == @unions.sample.patches
  claim @board.layout() == @allowed.plan.layout()

// The square isn't settled, no square has more choices, and no earlier one has as many.
spec fn has_most_choices(square: Int, choices: [Mask]) -> Bool {
  0 <= square < choices.size and choices[square].count_ones() > 1 and every other, mask in choices {
    mask.count_ones() + Int(other < square) <= choices[square].count_ones()
  }
}

// The board is stable, and has only choices that the plan allows.
spec fn Quilter.has_sound_board(self) -> Bool {
  @board.is_ready(@unions.sample) and @allowed.admits(@board.choices())
}

// This holds before every step of the search.
spec fn Quilter.is_ready(self) -> Bool { @has_sound_board() and @ranking.tracks(@board.counts) }

fn Quilter.start<bytes>(
  take board: Board<bytes>,
  take allowed: Allowed,
  take unions: Unions<bytes>,
) -> Quilter<bytes> {
  spec plan = (old allowed).plan
  spec sample = (old unions).sample
  proved require board.layout() == plan.layout()
  proved require board.is_ready(sample) and allowed.admits(board.choices())
  claim never panics
  claim result.board.width == plan.width and result.board.height == plan.height
  claim result.is_ready()
    and result.unions.sample == sample
    and result.weights.patches == sample.patches
    and result.allowed == old allowed

  // Each block starts with all the retries that were asked for.
  claim result.retries.limit == plan.retries and every x: Size {
    every y: Size { result.retries.left_at(x, y) == plan.retries }
  }

  Plan { seed, retries, .. } = allowed.plan
  every_patch = unions.sample.patches_used()
  ranking = Ranking.new(u8(every_patch.count_ones()))
  proof starts_high_enough(board.counts, board.choices(), plan.layout(), every_patch)
  prove ranking.tracks(board.counts)  // Without this, the proof needs a long search.
  weights = Weights.new<bytes>(unions.sample)
  Quilter {
    unions,
    weights,
    allowed,
    board,
    ranking,
    retries: Retries.new(retries),
    rng: random.new(seed),
  }
}

inline fn Quilter.next_square(edit self) -> Square? {
  proved require @is_ready()
  claim never panics
  claim if result is some(square) {
    has_most_choices(square, @board.choices())
  } else {
    every mask in @board.choices() { mask.count_ones() <= 1 }
  }

  claim if result is some(square) { @ranking.has_given(square, @board.counts) }

  square = try @ranking.least_certain(@board.counts)

  // Where picks are close together, each finds its squares in the cache already.
  if @ranking.coming_up() is some(later) and later - square > 32 { @board.prefetch_around(later) }
  square
}

inline fn Quilter.settle(edit self, square: Square) {
  proved require @has_sound_board() and @ranking.has_given(square, @board.counts)

  // The square that's settled has the most choices left.
  proved require has_most_choices(square, @board.choices())
  claim never panics
  claim @board.layout() == (old self).board.layout()
  claim if succeeds { @is_ready() }
  claim if fails { fails :dead_end(_, _) }
  claim if fails :dead_end(x, y) { (old self).retries.left_at(x, y) == 0 }
  claim if fails :dead_end(x, y) { Retries.spend(_, x, y) returned none }

  spec choices = (old self).board.choices()
  spec layout = (old self).board.layout()
  spec sample = (old self).unions.sample

  // It picks once, among all of the square's choices. It settles on the pick if it can, and
  // otherwise crosses it off if it can. Only if it can do neither does it ask for a retry.
  claim Weights.pick.calls.size == 1
  claim any Weights.pick(_, among, _) returned pick {
    left = if fitting.can_restrict(choices, square, patch.only(pick), layout.stride(), sample) {
      patch.only(pick)
    } else {
      ~patch.only(pick)
    }

    among == choices[square]
      and if fitting.can_restrict(choices, square, left, layout.stride(), sample) {
        succeeds
          and Retries.spend never called
          and fitting.has_restricted(
            @board.choices(),
            choices,
            square,
            left,
            layout.stride(),
            sample,
          )
      } else {
        Retries.spend.calls.size == 1
      }
  }

  // A retry is asked of the square's own block. With one it unpicks a hole of that size around the
  // square, and with none it gives up there.
  claim every Retries.spend(_, x, y) returned retry {
    x == layout.column(square)
      and y == layout.row(square)
      and if retry is some(radius) {
        succeeds and @has_unpicked(choices, square, radius)
      } else {
        fails :dead_end(x, y)
      }
  }

  // Each call takes a choice off the board or spends a retry, and only a retry puts choices back.
  // So the search ends.
  claim if succeeds {
    @retries_left() < (old self).retries_left()
      or (@retries_left() == (old self).retries_left()
        and weight(@board.choices()) < weight((old self).board.choices()))
  }

  proof @board.has_its_padding(@unions.sample)
  proof has_a_patch(@board.choices()[square], @unions.sample)
  picked = patch.only(@weights.pick(@board.choices_at(square), edit @rng))
  proof splits(@board.choices()[square], picked)
  if @restrict(square, picked) {
    @ranking.tidy(@board.counts)
    return
  }

  // That patch leads to a dead end, so cross it off.
  if @restrict(square, ~picked) { return }

  // The others do too, so the mistake was made earlier, and probably nearby.
  (x, y) = @board.place_of(square)
  radius = @retries.spend(x, y) else fail Failure.dead_end(x, y)
  proof spends_one(@retries, (old self).retries, @board.layout(), square)
  @unpick(square, radius)
}

// Leaves the square only some of its choices. Returns false, and changes nothing, at a dead end.
inline fn Quilter.restrict(edit self, square: Square, mask: Mask) -> Bool {
  proved require @has_sound_board() and @ranking.has_given(square, @board.counts)
  proved require square < @board.choices().size and not is_subset(@board.choices()[square], mask)
  claim never panics
  claim @board.layout() == (old self).board.layout() and @has_sound_board()
  claim if result {
    @ranking.tracks(@board.counts) and weight(@board.choices()) < weight((old self).board.choices())
  } else {
    @board.choices() == (old self).board.choices() and @board.counts == (old self).board.counts
  }

  claim result == fitting.can_restrict(
    (old self).board.choices(),
    square,
    mask,
    @board.width + 1,
    @unions.sample,
  )
  claim if result {
    fitting.has_restricted(
      @board.choices(),
      (old self).board.choices(),
      square,
      mask,
      @board.width + 1,
      @unions.sample,
    )
  }

  spec before = @board
  has_settled = @board.restrict(square, mask, @unions)
  proof if has_settled {
    fitting.narrows_twice(@board.choices(), before.choices(), @board.full())
    @allowed.admits_fewer(@board.choices(), before.choices())
    counts_fall(@board.choices(), before.choices())
    fitting.weighs_less(@board.choices(), before.choices())
    @ranking.follows_losses(square, before.counts, @board.counts)
  }

  has_settled
}

spec fn Quilter.has_unpicked(self, before: [Mask], center: Int, radius: Int) -> Bool {
  opaque
  board.is_unpicked(
    @board.choices(),
    before,
    @board.layout(),
    center,
    radius,
    @allowed.applied_to(@board.full()),
    @unions.sample,
  )
}

inline fn Quilter.unpick(edit self, center: Square, radius: Size) {
  proved require @has_sound_board() and @ranking.can_watch(@board.counts)
  proved require @board.layout().has(center) and radius < most_squares
  claim never panics
  claim @board.layout() == (old self).board.layout() and @is_ready()
  claim @has_unpicked((old self).board.choices(), center, radius)

  spec layout = @board.layout()
  spec before = @board.counts
  area = @board.area_around(center, radius)
  for y in area.top..area.bottom {
    invariant @ranking.can_watch(before)
    invariant every near in 0..before.size {
      if layout.is_in(near, area) and layout.row(near) < y { @ranking.watches(near) }
    }

    proof layout.has_run(area.left, area.right, y)
    for square in @board.square_at(area.left, y)..@board.square_at(area.right, y) {
      invariant every near in 0..before.size {
        if layout.is_in(near, area)
            and (layout.row(near) < y or (layout.row(near) == y and near < square)) {
          @ranking.watches(near)
        }
      }

      @ranking.watch(square, @board.counts)
    }
  }

  @board.unpick(center, radius, @allowed, @unions)
  proof layout.finds(center)
  proof @ranking.follows_gains(center, before, @board.counts)
  @ranking.tidy(@board.counts)
}
