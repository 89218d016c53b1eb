// The terms and lemmas for the proof that the ranking finds the least certain square.
part of ranking

spec fn rank_at(square: Int, counts: [u8]) -> Int {
  if 0 <= square < counts.size { counts[square] * (1 << place_bits) - square } else { 0 }
}

spec fn is_listed(square: Int, squares: [Size]) -> Bool {
  any listed in squares { listed == square }
}

// The heap has the square, with at least this rank.
spec fn has_entry(entries: [Rank], square: Int, least: Int) -> Bool {
  any entry in entries {
    entry >= least and entry > 0 and entry < 1 << 62 and square_of(entry) == square
  }
}

spec fn are_entries(entries: [Rank], sweep: Int, counts: [u8]) -> Bool {
  is_heap(entries, (a, b) => a > b) and every entry in entries {
    entry > sweep and 0 < entry < 1 << 62 and square_of(entry) < counts.size
  }
}

// It falls when an entry is put back with the lower rank that its square now has.
spec fn total(entries: [Rank]) -> Int {
  claim result >= 0

  entries.sum(entry => max(entry, 0))
}

// Each square that's ahead of the sweep is in the list or the heap.
spec fn Ranking.covers_ahead(self, counts: [u8]) -> Bool {
  counts.size <= most_squares
    and @level >= 1
    and @cursor <= counts.size
    and (@level > 1 or (@recent.is_empty() and @waiting.is_empty()))
    and (every square in @recent { square < counts.size })
    and are_entries(@waiting.items(), @sweep(), counts)
    and every square in 0..counts.size {
      rank_at(square, counts) <= @sweep()
        or is_listed(square, @recent)
        or has_entry(@waiting.items(), square, rank_at(square, counts))
    }
}

spec fn Ranking.knows_ahead(self, counts: [u8]) -> Bool {
  @covers_ahead(counts) and @others >= @sweep() and every square in 0..counts.size {
    rank_at(square, counts) <= @others or is_listed(square, @recent)
  }
}

// No square is ahead of the sweep.
spec fn is_behind(counts: [u8], level: Int, cursor: Int) -> Bool {
  every square, count in counts { count < level or (count == level and square >= cursor) }
}

// In the part that the sweep has read, each square at its level is still to come, but for `given`.
spec fn Ranking.has_read(self, counts: [u8], given: Int) -> Bool {
  @level >= 1
    and @cursor <= @read_to <= counts.size
    and @count <= @found.size
    and (@level > 1 or @next >= @count)
    and (every at in @next..@count { @cursor <= @found[at] < @read_to })
    and (every later in @next..@count {
      every earlier in @next..later { @found[earlier] < @found[later] }
    })
    and every square in @cursor..@read_to {
      counts[square] < @level
        or (counts[square] == @level
          and (square == given or any at in @next..@count { @found[at] == square }))
    }
}

// `found[..count]` are in order, and have each square of `from..to` that's at this level.
spec fn has_found(found: [Size], count: Int, counts: [u8], level: Int, from: Int, to: Int) -> Bool {
  0 <= count <= found.size
    and 0 <= from <= to <= counts.size
    and (every at in 0..count { from <= found[at] < to })
    and (every later in 0..count {
      every earlier in 0..later { found[earlier] < found[later] }
    })
    and every square in from..to {
      counts[square] != level or any at in 0..count { found[at] == square }
    }
}

proof fn finds_one(
  before: [Size],
  found: [Size],
  count: Int,
  counts: [u8],
  level: Int,
  from: Int,
  to: Int,
  square: Size,
) {
  require has_found(before, count, counts, level, from, to),
    count < before.size,
    to <= square < counts.size
  require found == before.with_item_at(count, square),
    every skipped in to..square { counts[skipped] != level }
  claim has_found(found, count + 1, counts, level, from, square + 1)
}

proof fn top_is_highest(entries: [Rank]) {
  require is_heap(entries, (a, b) => a > b)
  claim every at in 0..entries.size { entries[at] <= entries[0] }
}

proof fn pops_entry(before: [Rank], after: [Rank], popped: Rank) {
  require is_permutation(after + [popped], before)
  claim total(before) == total(after) + max(popped, 0)
  claim every entry in before {
    entry == popped or any left in after { left == entry }
  }

  claim every left in after {
    any entry in before { left == entry }
  }
}

// The ranking needn't be told when squares lose choices.
pub proof fn Ranking.follows_losses(self, given: Int, before: [u8], after: [u8]) {
  require @has_given(given, before), after.size == before.size, 0 <= given < before.size
  require after[given] < before[given],
    every square in 0..before.size { after[square] <= before[square] }
  claim @tracks(after)
}

// Only the squares that it watches may gain them.
pub proof fn Ranking.follows_gains(self, given: Int, before: [u8], after: [u8]) {
  require @can_watch(before), @watches(given), after.size == before.size
  require every square in 0..before.size { after[square] == before[square] or @watches(square) }
  claim @tracks(after)
}
