// Decides how much to unpick at a dead end, and when to give up.
//
// Retries are counted for each block of the quilt. One count for it all would either be too small
// for a large quilt, or let one hopeless spot use up everyone's share.

const block_side = 8

pub type Retries { pub readonly limit: Size, used: Map<(Size, Size), Size> }
  claim every _, spent in @used { spent <= @limit }

// How many retries are left to the block that has this column and row.
pub spec fn Retries.left_at(self, x: Size, y: Size) -> Int {
  claim result >= 0

  @limit - (@used.get((x / block_side, y / block_side)) else 0)
}

// The radius of a block's nth hole is 2, and one more for each time that 8 divides n.
pub spec fn is_nth_radius(radius: Int, n: Int) -> Bool {
  2 <= radius < 24 and n % (1 << (3 * (radius - 2))) == 0 and n % (1 << (3 * (radius - 1))) != 0
}

pub fn Retries.new(limit: Size) -> Retries {
  claim result.limit == limit
  claim every x: Size {
    every y: Size { result.left_at(x, y) == limit }
  }

  Retries { limit, used: Map() }
}

// Spends a retry on a dead end at this column and row, and returns the radius to unpick. Returns
// none if its block has no retries left.
pub fn Retries.spend(edit self, x: Size, y: Size) -> Size? {
  claim never panics
  claim if result is some(radius) { is_nth_radius(radius, @limit - @left_at(x, y)) }
  claim (result is none) == ((old self).left_at(x, y) == 0)

  // It's counted against this 8 by 8 block, and no other.
  claim every column: Size {
    every row: Size {
      is_counted = result is not none and column / 8 == x / 8 and row / 8 == y / 8
      @left_at(column, row) == (old self).left_at(column, row) - Int(is_counted)
    }
  }

  edit used = @used.get_or_insert((x / block_side, y / block_side), 0)
  if used >= @limit { return none }
  used += 1

  // Refilling a wide hole makes more dead ends than it cures, so a radius that only grew would fail
  // more often. It's 2, but 3 on every 8th retry, 4 on every 64th, and so on.
  2 + u64(used).trailing_zeros() / 3
}

test "a block runs out of retries without using up its neighbours'" {
  var retries = Retries.new(2)
  expect retries.spend(0, 0) == 2 and retries.spend(7, 7) == 2
  expect retries.spend(3, 3) is none and retries.spend(0, 0) is none
  expect retries.spend(8, 7) == 2 and retries.spend(7, 8) == 2
}

test "wider holes are rarer" {
  var retries = Retries.new(512)
  radii = List.filled_by(512, _ => retries.spend(0, 0) else panic("there are 512 retries"))
  expect [2, 3, 4, 5].map(radius => radii.count(spent => spent == radius)) == [448, 56, 7, 1]
}
