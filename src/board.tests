import random
import ./fixtures { grid_of, trails }
import ./palette { Palette }
import ./plain
import ./plain_search

fn Board.masks(self) -> List<Mask> {
  List.filled_by(@width * @height, i => @choices_at(@square_at(i % @width, i / @width)))
}

fn Board.listed(self) -> plain.Choices { @masks().map(mask => plain.listed(mask)) }

// A plan of this size that leaves every square to the search.
fn anything(given: Grid, width: Int, height: Int) -> Allowed {
  Allowed.new(Plan { width, height, seed: 0 }, Palette.of(given), given)
}

fn open_board<bytes>(width: Int, height: Int, unions: Unions<bytes>) -> Board<bytes>? {
  Board.open(anything(unions.sample, width, height), unions)
}

fn unions_of(rows: Str) -> Unions<8> { Unions.new<8>(grid_of(rows)) }

test "a patch that's only on the sample's edge can only be on the quilt's" {
  expect open_board(4, 1, unions_of("abbc"))?.listed() == [[0, 1], [1], [1], [1, 2]]
  expect open_board(3, 1, unions_of("ab")) is none
  expect open_board(1, 2, unions_of("aa")) is none
}

test "a board that's large enough to have a middle opens as the plain one does" (seed: u64) {
  var rng = random.new(seed)
  given = plain.random_sample(edit rng, 12)
  (width, height) = (rng.between(3, 11), rng.between(3, 11))
  rules = plain_search.Rules.new(given, width, height)
  full = List.filled(width * height, given.patches_used())
  expect open_board(width, height, Unions.new<8>(given))?.masks()
    == rules.spread(full, rules.within(11, 0, 0))
}

test "one choice can decide a whole board" {
  unions = unions_of("ab\nba")
  var board = open_board(31, 20, unions) else panic("checks fit any board")
  expect board.restrict(board.square_at(15, 10), 0b10, unions)
  for index, choices in board.listed() { expect choices == [Patch((index % 31 + index / 31) % 2)] }
}

// Restricts random squares of a random board, and compares it with the plain version each time.
// Returns how many dead ends there were.
fn check_restrictions(seed: u64, most_kinds: Int) -> Int {
  var rng = random.new(seed), dead_ends = 0
  given = plain.random_sample(edit rng, most_kinds)
  (unions, seams) = (Unions.new<8>(given), plain.seams_of(given))
  (width, height) = (rng.between(1, 5), rng.between(1, 5))

  opened = open_board(width, height, unions)
  expect opened?.listed()
    == plain.propagate(plain.every_choice(given, width * height), width, seams)
  var board = opened else return 0
  for _ in 0..12 {
    (x, y) = (rng.below(width), rng.below(height))
    mask = (rng.next() & rng.next()) >> 2
    before = board.listed()
    var restricted = copy before
    restricted[y * width + x].retain(choice => plain.listed(mask).has(choice))
    expected = plain.propagate(restricted, width, seams)

    expect board.restrict(board.square_at(x, y), mask, unions) == (expected is not none)
    expect board.listed() == (expected else before)

    // A square that's emptied directly spreads nothing, so that doesn't count.
    if expected is none and not restricted[y * width + x].is_empty() { dead_ends += 1 }
  }

  dead_ends
}

test "spreading leaves exactly the choices that checking one by one does" (seed: u64) {
  _ = check_restrictions(seed, if seed % 4 == 0 { 62 } else { 12 })
}

test "a dead end that's found while spreading is undone" {
  var dead_ends = 0
  for seed in 0..300 { dead_ends += check_restrictions(u64(seed), 24) }
  expect dead_ends >= 10
}

// Settles a board in a random order, which makes long chains of changes. The board is larger than a
// window, so some of them pass its rim, and some of those then meet a dead end.
test "a change that spreads past the window is exact, and is undone at a dead end" {
  given = trails()
  (unions, rules) = (Unions.new<3>(given), plain_search.Rules.new(given, 15, 14))
  var board = open_board(15, 14, unions) else panic("trails fit any board")
  var rng = random.new(1), far_dead_ends = 0, far_changes = 0
  for step in 0..3000 {
    (x, y) = (rng.below(15), rng.below(14))
    square = board.square_at(x, y)
    if step % 40 == 0 { board.unpick(square, 5, anything(given, 15, 14), unions) }
    before = board.masks()
    picked = patch.only(rng.choice(plain.listed(before[y * 15 + x])) else panic("it has choices"))
    board.copy_to_window(square)
    is_far = board.window.narrow(picked, unions, proof_only(board.view(square).live()))
        is :narrowed(_, on_rim)
      and not on_rim.is_empty()

    expected = rules.restrict(before, y * 15 + x, picked)
    expect board.restrict(square, picked, unions) == (expected is not none)
    expect board.masks() == (expected else before)
    if is_far and expected is none { far_dead_ends += 1 }
    if is_far and expected is not none { far_changes += 1 }
  }

  expect far_dead_ends >= 3 and far_changes >= 3
}

test "unpicking gives back the choices that fit, and only within its radius" (seed: u64) {
  var rng = random.new(seed)
  given = plain.random_sample(edit rng, 12)
  unions = Unions.new<8>(given)
  (width, height) = (rng.between(1, 7), rng.between(1, 7))
  var board = open_board(width, height, unions) else return
  for _ in 0..60 {
    _ = board.restrict(board.square_at(rng.below(width), rng.below(height)), rng.next(), unions)
  }

  (x, y, radius) = (rng.below(width), rng.below(height), rng.below(4))
  var expected = board.listed()
  for index, all_patches in plain.every_choice(given, width * height) {
    if (index % width - x).abs() <= radius and (index / width - y).abs() <= radius {
      expected[index] = all_patches
    }
  }

  board.unpick(board.square_at(x, y), radius, anything(given, width, height), unions)
  expect board.listed() == plain.propagate(expected, width, plain.seams_of(given))
}

test "unpicking a large board is exact, whether or not the hole fits in a window" {
  given = trails()
  (unions, rules) = (Unions.new<3>(given), plain_search.Rules.new(given, 15, 14))
  var board = open_board(15, 14, unions) else panic("trails fit any board")
  var rng = random.new(1)
  for step in 0..140 {
    for _ in 0..50 {
      _ = board.restrict(board.square_at(rng.below(15), rng.below(14)), rng.next(), unions)
    }

    (x, y, radius) = (rng.below(15), rng.below(14), step % 7)
    var refilled = board.masks()
    for near in rules.within(radius, x, y) { refilled[near] = given.patches_used() }
    board.unpick(board.square_at(x, y), radius, anything(given, 15, 14), unions)
    expect board.masks() == rules.spread(refilled, rules.within(15, x, y))
  }
}
