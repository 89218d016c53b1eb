// Samples that the tests of several modules use.
import ./grid { Grid }
import ./sample

pub fn grid_of(rows: Str) -> Grid { sample.parse(rows).grid }

const trails_file: [u8] = embed "../samples/trails.txt"

pub fn trails() -> Grid { grid_of(trails_file.utf8_lossy()) }
