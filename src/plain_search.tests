// The whole search, written the slow and obvious way. The real one has to make the same picks in
// the same order, or a quilter's seed would no longer give the quilt that it did.
import random
import ./grid { Grid }
import ./patch { Patch }
import ./plain
import ./plan { Plan }

pub type Outcome = finished(Grid) | impossible | dead_end(x: Size, y: Size)

// `partners[side][a]` has a bit for each patch that may lie on that side of `a`.
pub type Rules { width: Size, height: Size, partners: List<List<u64>> }

const steps = [(1, 0), (0, 1), (-1, 0), (0, -1)]

pub fn grow(sample: Grid, plan: Plan) -> Outcome {
  Plan { width, height, seed, retries, .. } = plan
  rules = Rules.new(sample, width, height)
  allowed = plain.allowed_choices(sample, plan).map(kinds => kinds.sum(kind => u64(1) << kind))
  if allowed.has(0) { return :impossible }
  squares = List.filled_by(width * height, square => square)
  var choices = rules.spread(allowed, squares) else return :impossible
  var rng = random.new(seed), used = Map<(Int, Int), Int>()
  in_order = sample.patches.sorted()

  while least_certain(choices) is some(square) {
    tickets = in_order.filter(each_patch => (choices[square] >> each_patch) % 2 == 1)
    picked = u64(1) << tickets[rng.below(tickets.size)]
    narrowed = rules.restrict(choices, square, picked) else rules.restrict(choices, square, ~picked)
    if narrowed is some(fewer) {
      choices = fewer
      continue
    }

    (x, y) = (square % width, square / width)
    edit spent = used.get_or_insert((x / 8, y / 8), 0)
    if spent == retries { return :dead_end(x, y) }
    spent += 1
    radius = 2 + u64(spent).trailing_zeros() / 3
    for near in rules.within(radius, x, y) { choices[near] = allowed[near] }
    choices = rules.spread(choices, rules.within(radius + 1, x, y)) else panic("they fitted before")
  }

  pattern = Grid { width, height, patches: choices.map(mask => Patch(mask.trailing_zeros())) }
  :finished(plain.bordered(pattern, plan.border))
}

fn least_certain(choices: [u64]) -> Size? {
  var found: Size? = none, most = 1
  for square, mask in choices {
    if mask.count_ones() > most { (found, most) = (square, mask.count_ones()) }
  }

  found
}

pub fn Rules.new(sample: Grid, width: Size, height: Size) -> Rules {
  var partners = List.filled(steps.size, List.filled(64, u64(0)))
  for (a, dx, dy, b) in plain.seams_of(sample) {
    partners[steps.find((dx, dy)) else panic("a seam is one step")][a] |= u64(1) << b
  }

  Rules { width, height, partners }
}

pub fn Rules.within(self, radius: Int, x: Int, y: Int) -> List<Int> {
  List.filled_by(@width * @height, square => square).filter(square => {
    (square % @width - x).abs() <= radius and (square / @width - y).abs() <= radius
  })
}

pub fn Rules.restrict(self, choices: [u64], square: Int, mask: u64) -> List<u64>? {
  var fewer = copy choices
  fewer[square] &= mask
  @spread(fewer, [square])
}

pub fn Rules.spread(self, take start: List<u64>, changed: [Int]) -> List<u64>? {
  var choices = start, waiting = copy changed
  while waiting.pop() is some(square) {
    for side, (dx, dy) in steps {
      (x, y) = (square % @width + dx, square / @width + dy)
      if not (0 <= x < @width and 0 <= y < @height) { continue }

      var fitting: u64 = 0, rest = choices[square]
      while rest != 0 {
        fitting |= @partners[side][rest.trailing_zeros()]
        rest &= rest - 1
      }

      next = y * @width + x
      if choices[next] & ~fitting == 0 { continue }
      choices[next] &= fitting
      if choices[next] == 0 { return none }
      waiting.push(next)
    }
  }

  choices
}
