// quilt SAMPLE [options]
import cli
import io
import ./border
import ./edge
import ./kept { Kept }
import ./plan { Plan, default_retries }
import ./quilter
import ./redo
import ./sample
import ./size { Length }
import ./svg

const default_length = 32

// Grows a large quilt in the style of a small sample of patchwork.
data Options {
  sample: cli.FileOrDash,
  width: Length?,  // squares across (default: the kept file's, or else 32)
  height: Length?,  // squares down (default: the kept file's, or else 32)
  seed: u64?,  // the same seed gives the same quilt (default: a new one, which is reported)
  retries: Size = default_retries,  // how often any 8 by 8 block may be unpicked
  keep: cli.FileOrDash?,  // keep these rows of patches in the middle, and grow each . among them
  redo: List<Text>,  // grow this rectangle of the kept file again, counting from 1
  edge: Text?,  // allow only these patches in the first and last rows and columns
  // add a border of this patch, this many squares deep, outside the width and height
  border: Text?,
  svg: Bool,  // print a picture, instead of a letter for each patch
}
  where keep?.text() != "-" or sample.text() != "-",
    "the sample and --keep can't both be standard input"

Options is cli.Cli {
  sample as "SAMPLE",
  width as "-W --width",
  height as "-H --height",
  seed as "-s --seed",
  keep as "--keep FILE",
  redo as "--redo TOP,LEFT,BOTTOM,RIGHT",
  edge as "--edge LETTERS",
  border as "--border PATCH,SQUARES"
}

const no_quilt: u8 = 1
const bad_input: u8 = 2
const output_lost: u8 = 3

fn read_options() -> Options {
  options = cli.read<Options>("quilt", reject_repeats: true)
  if options.keep is not none { return options }

  // With no kept file the size is known already, so it's refused before anything is read.
  (width, height) = options.size_with(none)
  size.check(width, height) catch e { fail cli.invalid("quilt", "{e}") }
  if not options.redo.is_empty() { fail cli.invalid("quilt", "--redo needs --keep") }
  options
}

// The pattern's width and height.
fn Options.size_with(self, to_keep: Kept?) -> (Length, Length) {
  (@width else to_keep?.width else default_length, @height else to_keep?.height else default_length)
}

fn read_text(file: cli.FileOrDash) -> Text {
  io.reader_or_stdin(file.path()).read_all().utf8_lossy()
}

// It's short, so that it's easy to type again.
fn new_seed() -> u64 {
  seed = u64(Random.below(1_000_000_000))
  Log.line("quilt: using --seed {seed}")
  seed
}

fn plan_of(options: Options, given: sample.Sample) -> Plan {
  in_sample = given.grid.patches_used()
  on_edge = options.edge.map(letters => edge.parse(letters, in_sample))
  around = options.border.map(text => border.parse(text, in_sample))
  to_keep = options.keep.map(file => kept.parse(read_text(file), in_sample))
  (width, height) = options.size_with(to_keep)
  var squares = to_keep else Kept {}
  for rectangle in options.redo { redo.apply(rectangle, edit squares) }

  size.check(width, height, squares, around)

  seed = options.seed else new_seed()
  Plan {
    width,
    height,
    seed,
    retries: options.retries,
    edge: on_edge,
    kept: squares,
    border: around,
  }
}

fn main() -> u8 {
  options = read_options() catch e { return cli.report(e) }
  given = sample.parse(read_text(options.sample)) catch e {
    return io.report(bad_input, "quilt: {e}")
  }

  plan = plan_of(options, given) catch e { return io.report(bad_input, "quilt: {e}") }
  quilt = quilter.grow(given.grid, plan) catch e {
    return io.report(no_quilt, "quilt: {e.message(plan)}")
  }

  io.with_stdout(add => {
    if options.svg { svg.draw(quilt, given, add) } else { quilt.write_letters(add) }
  }) catch e {
    return io.report(output_lost, "quilt: {e}")
  }

  0
}
