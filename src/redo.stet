// Turns the rectangles of --redo into dots.
import ./kept { Kept }
import ./layout { Area }

pub type Problem = malformed | backwards | outside(width: Size, height: Size)

fn Problem.message(self) -> LogLine {
  match self {
    :malformed => "expected TOP,LEFT,BOTTOM,RIGHT, as numbers of the kept file's rows and columns"
    :backwards => "it's backwards: TOP can't be past BOTTOM, nor LEFT past RIGHT"
    :outside(width, height) =>
      "it isn't inside the kept file's rows 1 to {height} and columns 1 to {width}"
  }
}

pub data Error { rectangle: Text, problem: Problem }

pub Error is Shown {
  fn text(self) -> LogLine { "--redo {@rectangle}: {@problem.message()}" }
}

pub fn apply(rectangle: Str, edit kept: Kept) {
  area = parse(rectangle, kept.width, kept.height) catch problem {
    fail Error { rectangle, problem }
  }

  kept.clear(area)
}

// A rectangle counts from 1 and includes its ends, and an Area does neither.
fn parse(rectangle: Str, width: Size, height: Size) -> Area {
  numbers = rectangle.split(',').map(digits => digits.parse_digits(10))
  [some(top), some(left), some(bottom), some(right)] = numbers else fail Problem.malformed
  if top > bottom or left > right { fail Problem.backwards }
  if top < 1 or left < 1 or bottom > height or right > width { fail Problem.outside(width, height) }
  Area { left: left - 1, top: top - 1, right, bottom }
}
