// Finds the least certain square: the first, in reading order, of those with the most choices.
//
// It's a tree in which each node has an upper bound on the choices of the squares below it. A
// square that shrinks leaves every bound true, so spreading a change never touches the tree. A
// search lowers the bounds that it finds are too high.
import ./patch { Mask }

const fan_out = 16

// A node of the first level is over `fan_out` squares, and the last level is just the root.
pub type Ranking { levels: List<List<u8>> }

pub fn Ranking.new(squares: Size) -> Ranking {
  require squares >= 1

  var levels = List<List<u8>>(), nodes = squares
  loop {
    nodes = nodes.ceil_div(fan_out)
    levels.push(List.filled(nodes, u8(patch.kinds)))
    if nodes == 1 { return Ranking { levels } }
  }
}

// Returns none when no square has more than one choice.
pub simd fn Ranking.least_certain(edit self, choices: [Mask]) -> Size? {
  top = @levels.size - 1
  while @levels[top][0] > 1 {
    most = @levels[top][0]
    var level = top, node = 0

    // Follow the first child that may have that many, as far as it goes.
    while level > 0 and children(@levels[level - 1], node).find(most) is some(child) {
      node = node * fan_out + child
      level -= 1
    }

    if level > 0 {
      @levels[level][node] =
        children(@levels[level - 1], node).max() else panic("a node has children")
      continue
    }

    var highest = 0
    for child, mask in children(choices, node) {
      count = mask.count_ones()
      if count == most { return node * fan_out + child }
      highest = max(highest, count)
    }

    @levels[0][node] = u8(highest)
  }

  none
}

// Has to be called for a square that has gained choices.
pub fn Ranking.raise(edit self, square: Size, choices: Mask) {
  count = u8(choices.count_ones())
  var node = square
  for edit level in @levels {
    node /= fan_out
    if level[node] >= count { return }
    level[node] = count
  }
}

inline fn children<T>(level: [T], node: Size) -> [T] {
  level[node * fan_out..].first_items(fan_out)
}
