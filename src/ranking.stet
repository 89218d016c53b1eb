// Finds the least certain square: the first, in reading order, of those with the most choices.
//
// While squares only shrink, they come up in the order of a sweep: through the board for those with
// the most choices, then through it again for those with one fewer, and so on. Unpicking can put a
// few squares ahead of the sweep, and those are kept in a short list.
//
// `counts` has the number of choices at each square.
import masks

// A square's count and place as one number, which is higher for the square that's to go first.
type Rank = Int

const place_bits = 52  // A list has no more than 2^48 items.

// The list is read for every pick, so past this size it's emptied into a heap.
const most_recent = 128

// The sweep finds about this many squares at a time, so that their memory can be fetched early.
const batch = 32

// Each square that's ahead of the sweep is in `recent`, or in `waiting` with at least its own rank.
pub type Ranking {
  level: u8,     // The sweep is looking for this count,
  cursor: Size,  // from this square on.
  // `found[next..count]` were at that level when the sweep read them. It has read up to `read_to`.
  found: [Size; batch + 64] = [0; batch + 64],
  next: Size = 0,
  count: Size = 0,
  read_to: Size = 0,
  recent: List<Size>,
  waiting: Heap<Rank>,
  others: Rank,  // No square outside `recent` ranks above this.
}

// No square may have more than `most` choices.
pub fn Ranking.new(most: u8) -> Ranking {
  Ranking { level: most, cursor: 0, recent: [], waiting: Heap(), others: rank(most, 0) }
}

// Returns none when no square has more than one choice. The square that it returns has to lose a
// choice, or be watched, before the next call.
pub inline fn Ranking.least_certain(edit self, counts: [u8]) -> Size? {
  if not (@recent.is_empty() and @waiting.is_empty()) {
    var best: Rank = 0

    // It takes two at a time, from both ends, to halve the chain of comparisons.
    for at in 0..(@recent.size + 1) / 2 {
      (a, b) = (@recent[at], @recent[@recent.size - 1 - at])
      best = max(best, max(rank(counts[a], a), rank(counts[b], b)))
    }

    if best > @others { return square_of(best) }
    if @best_waiting(counts) is some(square) { return square }
  }

  loop {
    while @next < @count {
      square = @found[@next]
      @next += 1
      if counts[square] == @level {
        @cursor = square
        @others = @sweep()
        return square
      }
    }

    if @read_to == counts.size { (@level, @cursor, @read_to) = (@level - 1, 0, 0) }
    if @level <= 1 { return none }
    @read_batch(counts)
  }
}

// Returns a square that the sweep will probably come to soon.
pub inline fn Ranking.coming_up(self) -> Size? {
  if @next + 1 < @count { @found[@next + 1] } else { none }
}

simd fn Ranking.read_batch(edit self, counts: [u8]) {
  var at = @read_to, count: Size = 0
  level = @level
  while count < batch and at + 64 <= counts.size {
    var matches = masks.bitmask_x64(k => counts[at + k] == level)
    while matches != 0 {
      @found[count] = at + matches.trailing_zeros()
      count += 1
      matches &= matches - 1
    }

    at += 64
  }

  while count < batch and at < counts.size {
    @found[count] = at
    count += Int(counts[at] == level)
    at += 1
  }

  (@next, @count, @read_to) = (0, count, at)
}

// Has to be called for each square that's about to gain choices, with the count that it has now.
pub inline fn Ranking.watch(edit self, square: Size, count: u8) {
  // It may rise to the sweep's level in a part that has been read.
  (@count, @read_to) = (0, @cursor)

  // One that ranks higher is in the list already.
  is_new = rank(count, square) <= @others
  @recent.push(square)
  @recent.truncate(@recent.size - 1 + Int(is_new))
}

// Keeps the list short. It changes no answer, so call it only when many counts have changed.
pub inline fn Ranking.tidy(edit self, counts: [u8]) {
  sweep = @sweep()
  var kept = 0
  for at in 0..@recent.size {
    square = @recent[at]
    @recent[kept] = square
    kept += Int(rank(counts[square], square) > sweep)
  }

  @recent.truncate(kept)
  if kept > most_recent { @set_aside(counts) }
}

fn Ranking.set_aside(edit self, counts: [u8]) {
  while @recent.pop() is some(square) { @wait(rank(counts[square], square)) }
  @others = @waiting.peek() else @sweep()
}

// Returns the best of the squares that are ahead of the sweep, and leaves only that one listed.
fn Ranking.best_waiting(edit self, counts: [u8]) -> Size? {
  @set_aside(counts)
  while @waiting.pop(is_higher) is some(earlier) {
    square = square_of(earlier)
    now = rank(counts[square], square)
    if now == earlier {
      @recent.push(square)
      @others = @waiting.peek() else @sweep()
      return square
    }

    @wait(now)
  }

  none
}

fn Ranking.wait(edit self, now: Rank) {
  if now > @sweep() { @waiting.push(now, is_higher) }
}

inline fn Ranking.sweep(self) -> Rank { rank(@level, @cursor) }

fn is_higher(a: Rank, b: Rank) -> Bool { a > b }

inline fn rank(count: u8, square: Size) -> Rank { (Int(count) << place_bits) - square }

inline fn square_of(ranked: Rank) -> Size { -ranked & ((1 << place_bits) - 1) }
