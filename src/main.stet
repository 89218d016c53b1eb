// quilt SAMPLE
import cli
import io
import ./sample

// Reads a sample of patchwork, and prints its patches.
data Options { sample: cli.FileOrDash }

Options is cli.Cli { sample as "SAMPLE" }

const bad_input: u8 = 2
const output_lost: u8 = 3

fn read_sample(file: cli.FileOrDash) -> sample.Sample {
  sample.parse(io.reader_or_stdin(file.path()).read_all().utf8_lossy())
}

fn main() -> u8 {
  options = cli.read<Options>("quilt") catch e { return cli.report(e) }
  given = read_sample(options.sample) catch e { return io.report(bad_input, "quilt: {e}") }
  io.write_stdout(given.grid.letters()) catch e { return io.report(output_lost, "quilt: {e}") }

  0
}
