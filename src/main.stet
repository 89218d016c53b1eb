// quilt SAMPLE [options]
import cli
import io
import ./edge
import ./plan { Length, Plan, can_be_held, default_retries }
import ./quilter
import ./sample
import ./svg

// Grows a large quilt in the style of a small sample of patchwork.
data Options {
  sample: cli.FileOrDash,
  width: Length = 32,  // squares across
  height: Length = 32,  // squares down
  seed: u64?,  // the same seed gives the same quilt (default: a new one, which is reported)
  retries: Size = default_retries,  // how often any 8 by 8 block may be unpicked
  edge: Text?,  // allow only these patches in the first and last rows and columns
  svg: Bool,  // print a picture, instead of a letter for each patch
} where can_be_held(width, height), "a quilt of that size can't be held in memory"

Options is cli.Cli {
  sample as "SAMPLE",
  width as "-W --width",
  height as "-H --height",
  seed as "-s --seed",
  edge as "--edge LETTERS"
}

const no_quilt: u8 = 1
const bad_input: u8 = 2
const output_lost: u8 = 3

fn read_sample(file: cli.FileOrDash) -> sample.Sample {
  sample.parse(io.reader_or_stdin(file.path()).read_all().utf8_lossy())
}

// It's short, so that it's easy to type again.
fn new_seed() -> u64 {
  seed = u64(Random.below(1_000_000_000))
  Log.line("quilt: using --seed {seed}")
  seed
}

fn plan_of(options: Options, given: sample.Sample) -> Plan {
  in_sample = given.grid.patches_used()
  on_edge = options.edge.map(letters => edge.parse(letters, in_sample))
  Plan {
    width: options.width,
    height: options.height,
    seed: options.seed else new_seed(),
    retries: options.retries,
    edge: on_edge,
  }
}

fn main() -> u8 {
  options = cli.read<Options>("quilt") catch e { return cli.report(e) }
  given = read_sample(options.sample) catch e { return io.report(bad_input, "quilt: {e}") }
  plan = plan_of(options, given) catch e { return io.report(bad_input, "quilt: {e}") }
  quilt = quilter.grow(given.grid, plan) catch e {
    return io.report(no_quilt, "quilt: {e.message(plan)}")
  }

  io.with_stdout(add => {
    if options.svg { svg.draw(quilt, given, add) } else { quilt.write_letters(add) }
  }) catch e {
    return io.report(output_lost, "quilt: {e}")
  }

  0
}
