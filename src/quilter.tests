import ./border { Border }
import ./fixtures { grid_of, trails }
import ./kept
import ./plain { letters }
import ./plain_search { Outcome }

// Every seam of a and b is here, and a is three times as common.
const mostly_a = "aaaa\nabba\nabba\naaaa"

// Quilts can be made from it, but only after many dead ends.
const awkward = "ffeae\negbbd\ndegba\ncfgag"

const samples = embed "../samples/"

// The renumbered patches differ from these, and an edge leaves the search many dead ends.
fn upper_trails() -> Grid { grid_of(letters(trails()).upper_ascii()) }

// It may have an edge, a few kept squares, or both.
fn random_plan(edit rng: random.Rng, given: Grid, longest: Int) -> Plan {
  (width, height) = (rng.between(1, longest), rng.between(1, longest))
  (across, down) = (rng.between(0, width), rng.between(0, height))
  squares: List<patch.Patch?> = List.filled_by(across * down, _ => {
    if rng.below(across * down) < 2 { given.patches[rng.below(given.patches.size)] } else { none }
  })

  Plan {
    width,
    height,
    seed: rng.next(),
    retries: rng.below(70),
    edge: if rng.below(2) == 0 { (rng.next() | rng.next()) >> 2 } else { none },
    kept: kept.Kept { width: across, height: down, squares },
  }
}

// Its kept file is part of another quilt, perhaps with a wrong square, and has a few dots or many.
fn plan_to_keep(edit rng: random.Rng, given: Grid) -> Plan? {
  (across, down) = (rng.between(1, 5), rng.between(1, 5))
  saved = grow(given, Plan { width: across, height: down, seed: rng.next() }) catch _ {
    return none
  }

  dots = rng.below(4)
  var squares: List<patch.Patch?> =
    List.filled_by(across * down, at => if rng.below(4) < dots { none } else { saved.patches[at] })
  kind = given.patches[rng.below(given.patches.size)]
  if rng.below(2) == 0 { squares[rng.below(squares.size)] = kind }
  Plan {
    width: across + rng.below(4),
    height: down + rng.below(4),
    seed: rng.next(),
    retries: 0,
    edge: if rng.below(4) == 0 { (rng.next() | rng.next()) >> 2 } else { none },
    kept: kept.Kept { width: across, height: down, squares },
    border: if rng.below(3) == 0 { Border { kind, depth: 1 } } else { none },
  }
}

// Tries every quilt that begins with these patches.
fn can_finish(start: [u8], plan: Plan, kinds: [u8], seams: plain.Seams) -> Bool {
  at = start.size
  if at == plan.width * plan.height { return true }
  kinds.any(next => {
    (at % plan.width == 0 or seams.has((start[at - 1], 1, 0, next)))
      and (at < plan.width or seams.has((start[at - plan.width], 0, 1, next)))
      and can_finish(start + [next], plan, kinds, seams)
  })
}

// Whether any quilt for this plan has only these seams. It keeps every way that the last `width`
// squares could be, so it can go further than trying every quilt does.
fn has_a_quilt(plan: Plan, given: Grid) -> Bool {
  (width, seams, kinds) = (plan.width, plain.seams_of(given), plain.allowed_choices(given, plan))
  var endings = Set.of([List<u8>()])
  for at in 0..width * plan.height {
    var longer = Set<List<u8>>()
    for ending in endings {
      for next in kinds[at] {
        if at % width > 0 and not seams.has((ending[ending.size - 1], 1, 0, next)) { continue }
        if at >= width and not seams.has((ending[0], 0, 1, next)) { continue }
        longer.add(ending.last_items(width - 1) + [next])
      }
    }

    endings = longer
  }

  not endings.is_empty()
}

fn outcome_of(given: Grid, plan: Plan) -> Outcome {
  quilt = grow(given, plan) catch failure {
    return match failure {
      :impossible | :kept_square(_) | :bad_border(_) => :impossible
      :dead_end(x, y) => :dead_end(x, y)
    }
  }

  :finished(quilt)
}

fn expect_as_plain_search(given: Grid, plan: Plan) {
  expect outcome_of(given, plan) == plain_search.grow(given, plan)
}

// Checks the whole quilt and any border, with no help from the plain search.
fn expect_meets_plan(quilt: Grid, given: Grid, plan: Plan) {
  Plan { width, height, .. } = plan
  depth = plan.border?.depth else 0
  rows = List.filled_by(height, y => copy quilt.row(depth + y)[depth..depth + width])
  pattern = Grid { width, height, patches: rows.flat_map(row => row) }
  expect quilt == plain.bordered(pattern, plan.border)
  expect plain.seams_of(given).has_all(plain.seams_of(quilt))
  for at, choices in plain.allowed_choices(given, Plan { ..plan, border: none }) {
    expect choices.has(pattern.patches[at])
  }
}

data Tally { impossible: Int = 0, finished: Int = 0 }

// Grows a quilt, checks that the answer is true, and counts it. Giving up isn't counted.
fn Tally.check(edit self, given: Grid, plan: Plan) {
  match outcome_of(given, plan) {
    :finished(quilt) => {
      expect_meets_plan(quilt, given, plan)
      expect has_a_quilt(plan, given)
      @finished += 1
    }
    :impossible => {
      expect not has_a_quilt(plan, given)
      @impossible += 1
    }
    :dead_end(_, _) => {}
  }
}

// --- What a sample makes ---

test "the smallest samples and quilts" {
  expect letters(grow(grid_of("z"), Plan { width: 1, height: 1, seed: 0 })) == "z\n"
  expect grow(grid_of("z"), Plan { width: 2, height: 1, seed: 0 }) fails :impossible
  expect letters(grow(grid_of("9\n9"), Plan { width: 1, height: 3, seed: 0 })) == "9\n9\n9\n"
  expect letters(grow(grid_of("ab\ncd"), Plan { width: 2, height: 2, seed: 0 })) == "ab\ncd\n"
}

// No patch of this sample can be more than two squares from an edge.
test "a sample with no repeats makes quilts up to its own size, and no larger" {
  given = grid_of("abcde\nfghij\nklmno\npqrst\nuvwxy")
  (width, height) = (each(1..=10), each(1..=10))
  outcome = outcome_of(given, Plan { width, height, seed: 1 })
  if width <= 5 and height <= 5 {
    expect outcome is :finished(_)
  } else {
    expect outcome is :impossible
  }
}

// Only the middle of this one can repeat, so a large quilt's inland has one choice.
test "a sample with a deep surround makes quilts of any size" {
  given = grid_of("abccde\nfghhij\nklmmno\nklmmno\npqrrst\nuvwwxy")
  plan = Plan { width: each(1, 5, 6, 7, 8, 30), height: each(1, 5, 6, 7, 8, 30), seed: 1 }
  expect plain.seams_of(given).has_all(plain.seams_of(grow(given, plan)))
}

test "common patches are favoured in proportion" {
  quilt = grow(grid_of(mostly_a), Plan { width: 100, height: 100, seed: each(1, 2) })
  expect 7350 < quilt.patches.count(used => used == 0) < 7650
}

test "a seed always gives the same quilt, and another seed gives another" {
  plan = Plan { width: 8, height: 3, seed: 7 }
  expect letters(grow(grid_of(mostly_a), plan)) == "aabbbbaa\naaaabbaa\naaaaaaaa\n"
  expect grow(grid_of(mostly_a), Plan { ..plan, seed: 8 }) != grow(grid_of(mostly_a), plan)
}

// --- The search's steps and retries ---

test "before each step, nothing more can shrink, and the next square has the most choices" {
  given = grid_of(awkward)
  plan = Plan { width: 12, height: 12, seed: u64(each(0..2)) }
  (allowed, unions) = (Allowed.new(plan, Palette.of(given), given), Unions.new<2>(given))
  opened = Board.open(allowed, unions) else panic("it has quilts of this size")
  var quilter = Quilter.start(opened, allowed, unions)
  loop {
    squares = List.filled_by(144, i => quilter.board.square_at(i % 12, i / 12))
    choices = squares.map(square => plain.listed(quilter.board.choices_at(square)))
    expect plain.propagate(choices, 12, plain.seams_of(given)) == choices

    most = choices.map(left => left.size).max() else panic("there are squares")
    first = choices.find_where(left => left.size == most and most > 1)
    next = quilter.next_square()
    expect next == first.map(index => squares[index])
    quilter.settle(next else break)
  }
}

test "retries get past dead ends that would otherwise be the end" {
  plan = Plan { width: 12, height: 12, seed: u64(each(0..4)) }
  expect grow(grid_of(awkward), Plan { ..plan, retries: 0 }) fails :dead_end(_, _)
  quilt = grow(grid_of(awkward), plan)
  expect plain.seams_of(grid_of(awkward)).has_all(plain.seams_of(quilt))
}

test "a hopeless search gives up, and doesn't say that it's proved impossible" {
  plan = Plan { width: 12, height: 12, seed: 1, retries: each(0, 1, 100) }
  expect grow(grid_of("acdc\ndbca\ncfeb"), plan) fails :dead_end(_, _)
}

test "the edge outlasts unpicking" {
  given = upper_trails()
  plan = Plan { width: 16, height: 14, seed: u64(each(0..3)), edge: patch.only(26) }
  expect grow(given, Plan { ..plan, retries: 0 }) fails :dead_end(_, _)
  expect_meets_plan(grow(given, plan), given, plan)
  expect_as_plain_search(given, plan)
}

test "kept squares outlast unpicking" {
  given = upper_trails()
  first = grow(given, Plan { width: 16, height: 14, seed: 9 })
  squares: List<patch.Patch?> =
    List.filled_by(16 * 14, at => if at % 19 == 0 { first.patches[at] } else { none })
  plan = Plan {
    width: 19,
    height: 17,
    seed: u64(each(0..3)),
    kept: kept.Kept { width: 16, height: 14, squares },
  }

  expect grow(given, Plan { ..plan, retries: 0 }) fails :dead_end(_, _)
  expect_meets_plan(grow(given, plan), given, plan)
  expect_as_plain_search(given, plan)
}

test "the seams with a border outlast unpicking" {
  given = upper_trails()
  plan = Plan {
    width: 16,
    height: 14,
    seed: u64(each(0..3)),
    border: Border { kind: 26, depth: 2 },
  }

  expect grow(given, Plan { ..plan, retries: 0 }) fails :dead_end(_, _)
  expect_meets_plan(grow(given, plan), given, plan)
  expect_as_plain_search(given, plan)
}

// --- The same quilts as the plain search ---

test "the samples give the plain search's quilts" {
  (_, text) = samples[each(0..samples.size)]
  (width, height) = each((22, 18), (3, 40), (40, 2))
  expect_as_plain_search(grid_of(text.utf8_lossy()), Plan { width, height, seed: 1, retries: 70 })
}

// These show a quarter to a half of all possible seams, which is where dead ends are common.
test "generated samples give the plain search's quilts" (seed: u64) {
  var rng = random.new(seed)
  palette = rng.sample(List.filled_by(62, i => u8(i)), rng.between(1, 62))
  side = max(1, palette.size * rng.between(palette.size / 3, palette.size / 2 + 3)).isqrt()
  patches = List.filled_by(side * side, _ => patch.Patch(palette[rng.below(palette.size)]))
  plan = Plan {
    width: rng.between(1, 14),
    height: rng.between(1, 14),
    seed,
    retries: rng.below(10),
  }

  expect_as_plain_search(Grid { width: side, height: side, patches }, plan)
}

test "generated edges and kept squares give the plain search's quilts" (seed: u64) {
  var rng = random.new(seed)
  given = plain.random_sample(edit rng, 12)
  for _ in 0..4 {
    expect_as_plain_search(given, random_plan(edit rng, given, 12))
  }
}

// --- Every answer is true ---

test "a quilt has only the sample's seams, and an impossible one really is" (seed: u64) {
  var rng = random.new(seed)
  given = plain.random_sample(edit rng, 10)
  seams = plain.seams_of(given)
  plan = Plan { width: rng.between(1, 4), height: rng.between(1, 4), seed }
  quilt = grow(given, plan) catch failure {
    if failure is :impossible {
      expect not can_finish([], plan, Set.of(given.patches).keys(), seams)
    }

    return
  }

  expect (quilt.width, quilt.height) == (plan.width, plan.height)
  expect seams.has_all(plain.seams_of(quilt))
  expect quilt.patches.all(used => given.patches.has(used))
}

// A small sample with many kinds shows few seams, so many sizes are impossible. These are large
// enough for the board to fill its inland, and spread only a frame.
test "a larger quilt that's called impossible really is" {
  var rng = random.new(each(0..4)), tally = Tally {}
  for seed in 0..60 {
    patches = List.filled_by(9, _ => patch.Patch(rng.below(7)))
    given = Grid { width: 3, height: 3, patches }
    plan = Plan {
      width: rng.between(5, 9),
      height: rng.between(5, 12),
      seed: u64(seed),
      retries: 5,
    }

    tally.check(given, plan)
  }

  expect tally.impossible >= 10 and tally.finished >= 5
}

test "a quilt meets its plan, and a plan that's called impossible really is" {
  var rng = random.new(each(0..4)), tally = Tally {}
  for _ in 0..100 {
    given = plain.random_sample(edit rng, 6)
    plan = random_plan(edit rng, given, 4)
    tally.check(given, plan)
  }

  expect tally.impossible >= 10 and tally.finished >= 10
}

test "a bordered quilt has only the sample's seams, and one that's called impossible really is" {
  var rng = random.new(each(0..4)), tally = Tally {}
  for _ in 0..200 {
    given = plain.random_sample(edit rng, 6)
    around = Border { kind: given.patches[rng.below(given.patches.size)], depth: rng.between(1, 3) }
    plan = Plan { ..random_plan(edit rng, given, 4), border: around }
    expect_as_plain_search(given, plan)
    tally.check(given, plan)
  }

  expect tally.impossible >= 10 and tally.finished >= 10
}

// --- What's blamed when there's no quilt ---

test "a border's patch has to meet itself, both across and down" {
  plan = Plan { width: 1, height: 1, seed: 1, border: Border { kind: 0, depth: 1 } }
  expect grow(grid_of(each("ab\nba", "aab\nbba", "ab\nab\nba")), plan) fails :bad_border(0)
  expect grow(grid_of("aab\naba"), plan).width == 3
}

test "the square that's named is the one that adding kept squares one by one would find" {
  var rng = random.new(each(0..4)), named = 0, unnamed = 0
  for _ in 0..400 {
    given = plain.random_sample(edit rng, 9)
    plan = plan_to_keep(edit rng, given) else continue
    if clash.first(plan, given) is not none { continue }
    _ = grow(given, plan) catch failure {
      message = "{failure.message(plan)}"
      if plain.first_in_the_way(given, plan) is some((x, y)) {
        expect message.starts_with("no quilt can keep row {y + 1}, column {x + 1} of")
        named += 1
      } else {
        expect not message.contains("can keep")
        unnamed += 1
      }

      continue
    }
  }

  expect named >= 10 and unnamed >= 10
}
