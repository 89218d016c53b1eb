# Patchwork quilt generator

Grows a large quilt in the style of one small sample. Every seam in the quilt is in the sample.

    stet build -o tmp/quilt
    tmp/quilt samples/stars.txt --svg > stars.svg
    tmp/quilt samples/trails.txt --width 100 --height 100 --seed 7 --svg > trails.svg
    printf 'aaaa\nabba\nabba\naaaa\n' | tmp/quilt - --width 8 --height 3 --seed 7

`--svg` prints a picture for a browser. Otherwise it prints a letter for each square. Without
`--seed` it picks one and tells you, so that you can make that quilt again. It exits with 1 if the
quilt is impossible or it gave up, 2 for a bad sample or option, and 3 if output was lost.

## Writing a sample
A sample is rows of patches, each named by a letter or a digit. A patch that you don't describe is
drawn in a plain colour.

    # Pinwheels on cream
    fabric navy #23395b
    fabric cream #f6efdf
    patch o plain cream
    patch a triangle navy cream 90
    patch b triangle navy cream 180
    patch c triangle navy cream
    patch d triangle navy cream 270
    oooo
    oabo
    ocdo
    oooo

A shaped patch gives its shape, the shape's fabric, the fabric behind it, and perhaps a clockwise
turn. Unturned, `triangle` and `fan` (a quarter circle) fill the top left, and `diamond` and `dot`
the middle. The ribbons run from the top: `band` to the bottom, `bend` to the left, `stub` to the
middle, and `cross` all ways.

Seams aren't turned or mirrored, and the sample doesn't wrap around. So a patch that's only on its
right edge can only be on the quilt's. The more seams a sample shows, the more forgiving it is.

## How it works
Each square's choices are a bitmask, of as few bytes as the sample needs (src/palette.stet,
src/packed.stet). One lookup for each byte gives what all four neighbours may be (src/unions.stet),
and changes spread until nothing shrinks. A change is tried first on a copy of the 11 by 11 squares
around it, where a dead end needs no undoing (src/window.stet), and a queue carries it on if it goes
further (src/board.stet).

Then the square with the most choices is settled, with ties in reading order (src/ranking.stet), and
each patch's chance is in proportion to its count in the sample. At a dead end it unpicks a few
squares and tries again, up to `--retries` times for each 8 by 8 block (src/quilter.stet).

| Sample | Patches | 100 by 100 | Seeds of 100 that gave up | 1,000 by 1,000 |
|-|-|-|-|-|
| stars | 34 | 2 ms | 0 | 0.08 s |
| trails | 24 | 15 ms | 0 | 1.4 s |
| ripples | 16 | 40 ms | 4 | gives up |

A square takes 3 bytes with up to 16 kinds of patch, 5 with up to 32, 6 with up to 40, and otherwise
9. Stars at 4,000 by 4,000 took 1.4 s and 94 MB, and at 15,000 by 15,000, 21 s and 1.3 GB. To time a
build on the three samples, run `bench/load.py tmp/quilt`.

## What's proved, checked and tested
**Proved**
- The seams that it learns are exactly the sample's.
- A table lookup gives exactly the patches that checking them one by one would, for every mask. The
  tables are of the sample with its patches renumbered, and renumbering is only tested.
- The queue spreads the changes that it's given exactly. When it's done, there's nothing to cross off
  around any square that it was given, or that had nothing before. No choice is lost that checking
  one by one would keep, and no dead end is reported that it wouldn't meet. Most picks never reach
  the queue, and **spreading in the window is only tested**.
- A finished quilt has the size that was asked for.

The compiler also makes sure that growing a quilt reads no clock or outside randomness, so it
depends only on the sample and the options.

**Checked on every run:** each seam of the finished quilt is in the sample. That check is proved
right, and a quilt that failed it would stop the program before anything was printed.

**Only tested:** that spreading a pick, or the crossing off of one, is exact from start to end (the
three `tested` claims on `Board.restrict`). So are laying out the first board, undoing a dead end,
unpicking, which square is next, the weighting, the bound on retries and that the search ends, that
a quilt called impossible really is, reading samples, and printing letters and pictures.

The tests compare with plain versions in src/plain.tests, and with a plain version of the whole
search in src/plain_search.tests. test/samples.py checks full-size quilts, and test/unchanged.py that
seeds still give the quilts that they did before the program was tuned.
