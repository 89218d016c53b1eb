// Finds the least certain square: the first, in reading order, of those with the most choices.
//
// While squares only shrink, they come up in the order of a sweep: through the board for those with
// the most choices, then through it again for those with one fewer, and so on. Unpicking can put a
// few squares ahead of the sweep, and those are kept in a short list.
//
// `counts` has the number of choices at each square.
part proofs/ranking

import masks
import ./layout { most_squares }
import ./places { pop_bit }

// A square's count and place as one number, which is higher for the square that's to go first.
type Rank = Int

const place_bits = 52  // Any place up to `most_squares` fits in these.

// The list is read for every pick, so past this size it's emptied into a heap.
const most_recent = 128

// The sweep finds about this many squares at a time, so that their memory can be fetched early.
const batch = 32

// Each square that's ahead of the sweep is in `recent`, or in `waiting` with at least its own rank.
pub type Ranking {
  level: u8,     // The sweep is looking for this count,
  cursor: Size,  // from this square on.
  // `found[next..count]` were at that level when the sweep read them. It has read up to `read_to`.
  found: [Size; batch + 64] = [0; batch + 64],
  next: Size = 0,
  count: Size = 0,
  read_to: Size = 0,
  recent: List<Size>,
  waiting: Heap<Rank>,
  others: Rank,  // No square outside `recent` ranks above this.
}

// Whether the square is the first of those with the most choices, and isn't settled. It's none just
// when every square is settled.
pub spec fn is_least_certain(found: Size?, counts: [u8]) -> Bool {
  square = found else return every count in counts { count <= 1 }
  square < counts.size and counts[square] > 1 and every other, count in counts {
    if other < square { count < counts[square] } else { count <= counts[square] }
  }
}

// The ranking is up to date with these counts.
pub spec fn Ranking.tracks(self, counts: [u8]) -> Bool {
  opaque
  @knows_ahead(counts) and @has_read(counts, -1)
}

// It would be, if the square that it has just given out lost a choice.
pub spec fn Ranking.has_given(self, square: Int, counts: [u8]) -> Bool {
  opaque

  claim if result { @can_watch(counts) }

  @knows_ahead(counts) and @has_read(counts, square) and @level > 1
}

pub spec fn Ranking.can_watch(self, counts: [u8]) -> Bool {
  opaque
  @knows_ahead(counts) and @level > 1
}

// The square is free to gain choices.
pub spec fn Ranking.watches(self, square: Int) -> Bool {
  opaque
  @count == 0 and @read_to == @cursor and is_listed(square, @recent)
}

pub fn Ranking.new(most: u8) -> Ranking {
  proved require most >= 1
  claim every counts: [u8] {
    if every count in counts { count <= most } { result.tracks(counts) }
  }

  Ranking { level: most, cursor: 0, recent: [], waiting: Heap(), others: rank(most, 0) }
}

// The square that it returns has to lose a choice, or be watched, before the next call.
pub inline fn Ranking.least_certain(edit self, counts: [u8]) -> Size? {
  proved require @tracks(counts)
  claim never panics
  claim is_least_certain(result, counts)
  claim if result is some(square) { @has_given(square, counts) }

  if not (@recent.is_empty() and @waiting.is_empty()) {
    best = @best_recent(counts)
    if best > @others { return square_of(best) }

    if @best_waiting(counts) is some(square) { return square }
  }

  @sweep_on(counts)
}

// Returns the highest rank in the list, or 0 if it's empty.
inline fn Ranking.best_recent(self, counts: [u8]) -> Rank {
  proved require every square in @recent { square < counts.size }
  claim never panics
  claim every square in @recent { rank_at(square, counts) <= result }
  claim result == 0
    or (is_listed(square_of(result), @recent) and rank_at(square_of(result), counts) == result)

  var best: Rank = 0

  // It takes two at a time, from both ends, to halve the chain of comparisons.
  for at in 0..(@recent.size + 1) / 2 {
    (a, b) = (@recent[at], @recent[@recent.size - 1 - at])
    best = max(best, max(rank(counts[a], a), rank(counts[b], b)))
  }

  best
}

// Moves the sweep to its next square, once none is ahead of it.
inline fn Ranking.sweep_on(edit self, counts: [u8]) -> Size? {
  proved require @knows_ahead(counts)
    and @has_read(counts, -1)
    and @recent.is_empty()
    and @waiting.is_empty()
  claim never panics
  claim is_least_certain(result, counts)
  claim if result is some(square) { @has_given(square, counts) }

  loop {
    decreases (@level, counts.size - @read_to)
    invariant is_behind(counts, @level, @cursor) and @has_read(counts, -1)

    while @next < @count {
      square = @found[@next]
      @next += 1
      if counts[square] == @level {
        @cursor = square
        @others = @sweep()
        return square
      }
    }

    if @read_to == counts.size { (@level, @cursor, @read_to) = (@level - 1, 0, 0) }
    if @level <= 1 { return none }
    @read_batch(counts)
  }
}

// Returns a square that the sweep will probably come to soon.
pub inline fn Ranking.coming_up(self) -> Size? {
  if @next + 1 < @count { @found[@next + 1] } else { none }
}

simd fn Ranking.read_batch(edit self, counts: [u8]) {
  proved require @read_to <= counts.size
  claim never panics
  claim @next == 0 and min(old @read_to + 1, counts.size) <= @read_to <= counts.size
  claim has_found(@found, @count, counts, @level, old @read_to, @read_to)

  var at = @read_to, count: Size = 0
  level = @level
  while count < batch and at + 64 <= counts.size {
    invariant @read_to <= at <= counts.size
      and has_found(@found, count, counts, level, @read_to, at)

    var matches = masks.bitmask_x64(k => counts[at + k] == level)
    spec var done = 0
    while matches != 0 {
      decreases matches
      invariant 0 <= done <= 64 and has_found(@found, count, counts, level, @read_to, at + done)
      invariant every k in 0..64 {
        has_bit(matches, k) == (k >= done and counts[at + k] == level)
      }

      spec found = @found
      bit = pop_bit(edit matches)
      @found[count] = at + bit
      proof finds_one(found, @found, count, counts, level, @read_to, at + done, at + bit)
      count += 1
      spec done = bit + 1
    }

    at += 64
  }

  while count < batch and at < counts.size {
    @found[count] = at
    count += Int(counts[at] == level)
    at += 1
  }

  (@next, @count, @read_to) = (0, count, at)
}

// Has to be called for each square that's about to gain choices.
pub inline fn Ranking.watch(edit self, square: Size, counts: [u8]) {
  proved require @can_watch(counts) and square < counts.size
  claim never panics
  claim @can_watch(counts) and @watches(square)
  claim every other in 0..counts.size {
    if (old self).watches(other) { @watches(other) }
  }

  // It may rise to the sweep's level in a part that has been read.
  (@count, @read_to) = (0, @cursor)

  // One that ranks higher is in the list already.
  is_new = rank(counts[square], square) <= @others
  @recent.push(square)
  @recent.truncate(@recent.size - 1 + Int(is_new))
}

// Keeps the list short. It changes no answer, so call it only when many counts have changed.
pub inline fn Ranking.tidy(edit self, counts: [u8]) {
  proved require @tracks(counts)
  claim never panics
  claim @tracks(counts)

  @drop_overtaken(counts)
  if @recent.size > most_recent { @set_aside(counts) }
}

// Takes the squares that are no longer ahead of the sweep off the list.
inline fn Ranking.drop_overtaken(edit self, counts: [u8]) {
  proved require @knows_ahead(counts)
  claim never panics
  claim @knows_ahead(counts)

  sweep = @sweep()
  var still_ahead = 0
  for at in 0..@recent.size {
    invariant every earlier in 0..at {
      if rank_at((old @recent)[earlier], counts) > sweep {
        any place in 0..still_ahead { @recent[place] == (old @recent)[earlier] }
      }
    }

    square = @recent[at]
    @recent[still_ahead] = square
    still_ahead += Int(rank(counts[square], square) > sweep)
  }

  @recent.truncate(still_ahead)
}

fn Ranking.set_aside(edit self, counts: [u8]) {
  proved require @knows_ahead(counts)
  claim never panics
  claim @knows_ahead(counts) and @recent.is_empty()

  while @recent.pop() is some(square) {
    invariant @covers_ahead(counts)

    @wait(rank(counts[square], square), proof_only(counts))
  }

  @others = @waiting.peek() else @sweep()
}

// Returns the best of the squares that are ahead of the sweep, and leaves only that one listed.
fn Ranking.best_waiting(edit self, counts: [u8]) -> Size? {
  proved require @knows_ahead(counts)
  claim never panics
  claim @knows_ahead(counts)
  claim if result is some(square) {
    square < counts.size
      and @level > 1
      and rank_at(square, counts) > @sweep()
      and every other in 0..counts.size { rank_at(other, counts) <= rank_at(square, counts) }
  } else {
    @recent.is_empty() and @waiting.is_empty()
  }

  @set_aside(counts)
  loop {
    decreases total(@waiting.items())
    invariant @covers_ahead(counts) and @recent.is_empty() and @others >= @sweep()

    spec before = @waiting.items()
    proof top_is_highest(before)
    earlier = @waiting.pop(is_higher) else return none
    proof pops_entry(before, @waiting.items(), earlier)
    square = square_of(earlier)
    now = rank(counts[square], square)
    if now == earlier {
      @recent.push(square)
      @others = @waiting.peek() else @sweep()
      proof top_is_highest(@waiting.items())
      prove is_listed(square, @recent)
      return square
    }

    @wait(now, proof_only(counts))
  }
}

fn Ranking.wait(edit self, now: Rank, counts: ProofOnly<List<u8>>) {
  proved require are_entries(@waiting.items(), @sweep(), counts) and square_of(now) < counts.size
  proved require now < 1 << 62 and (@level > 1 or now <= @sweep()) and @cursor <= most_squares
  claim never panics
  claim are_entries(@waiting.items(), @sweep(), counts)
  claim total(@waiting.items())
    == total((old @waiting).items()) + if now > @sweep() { now } else { 0 }
  claim now <= @sweep() or has_entry(@waiting.items(), square_of(now), now)
  claim every square in 0..counts.size {
    if has_entry((old @waiting).items(), square, rank_at(square, counts)) {
      has_entry(@waiting.items(), square, rank_at(square, counts))
    }
  }

  if now > @sweep() { @waiting.push(now, is_higher) }
}

inline fn Ranking.sweep(self) -> Rank { rank(@level, @cursor) }

fn is_higher(a: Rank, b: Rank) -> Bool { a > b }

inline fn rank(count: u8, square: Size) -> Rank {
  claim if square <= most_squares { square_of(result) == square }

  (Int(count) << place_bits) - square
}

inline fn square_of(ranked: Rank) -> Size { -ranked & ((1 << place_bits) - 1) }
