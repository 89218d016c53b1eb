# Patchwork quilt generator

This program gives a quilter ideas. You show it a small sample of patchwork, and it lays out a large
quilt in the same style. It only puts one patch beside or below another if your sample does, so every
seam in the quilt is one that you chose.

## Your first quilt
A sample is a text file with a letter for each square. This one has a pinwheel of four patches, on a
background of `o`. These commands build the program, write that sample, and grow a quilt from it:

    stet build -o tmp/quilt
    printf 'oooo\noabo\nocdo\noooo\n' > pinwheel.txt
    tmp/quilt pinwheel.txt --width 12 --height 6 --seed 22

The last command prints the quilt, with a letter for each square:

    oocdoaboaboo
    ooooocdocdoo
    aboooooooooo
    cdoooooooooo
    oooabooooooo
    ooocdoooaboo

The seed is a number that chooses among the possible quilts, and the same seed always gives the same
one. Without `--seed` the program picks one and tells you, so that you can make that quilt again.

Add `--svg` to get a picture that you can open in a browser. The folder samples/ has three samples
with fabrics and shapes, which are called stars, trails and ripples:

    tmp/quilt samples/stars.txt --svg > stars.svg
    tmp/quilt samples/trails.txt --width 100 --height 100 --seed 7 --svg > trails.svg

`tmp/quilt --help` lists the options. `-W` and `-H` are short for `--width` and `--height`, and `-` in
place of a file's name reads standard input. An option that takes a value is refused if it's given
twice, except for `--redo`.

## What you can rely on
**These things are proved,** which means that the compiler has checked them for every sample, size,
seed and option, and not just for some examples. The numbers are those of the rules in NOTES.md.
- A finished quilt has only your sample's patches and seams, the same way round (rule 1).
- It's the size that you asked for (5). Each square that you keep is in its place, and the edge, inside
  any border, has only the patches that you allowed (7). A border has the patch and the depth that you
  named (8).
- The search for a quilt always ends. It gives a quilt, says that there's none, or gives up (5).
- When it says that there's no quilt, there really is none (6). If it blames a kept square or the
  border's patch, no quilt can have that along with the rest of what you asked for (9).

The compiler also makes sure that growing a quilt reads no clock or outside randomness, so the quilt
depends only on the sample, the kept file, the options and the seed (3).

**These things are only tested.**
- Your sample, kept file and options are read correctly. That includes refusing a repeated option,
  which area a `--redo` names, and which patch and depth a `--border` does.
- The letters, pictures, messages and exit codes are right for the answer that was found.
- The supplied samples do give quilts, and a seed gives the same quilt in every version.

Nothing promises that the search finds a quilt, or how long it takes. It may give up on a quilt that's
possible, or run out of memory. "Limits", below, says when that has been seen.

## Writing a sample
A sample is rows of patches, each named by a letter or a digit. A patch that you don't describe is
drawn in a plain colour.

    # Pinwheels on cream
    fabric navy #23395b
    fabric cream #f6efdf
    patch o plain cream
    patch a triangle navy cream 90
    patch b triangle navy cream 180
    patch c triangle navy cream
    patch d triangle navy cream 270
    oooo
    oabo
    ocdo
    oooo

A shaped patch gives its shape, the shape's fabric, the fabric behind it, and perhaps a clockwise
turn. Unturned, `triangle` and `fan` (a quarter circle) fill the top left, and `diamond` and `dot`
the middle. The ribbons run from the top: `band` to the bottom, `bend` to the left, `stub` to the
middle, and `cross` all ways.

Seams aren't turned or mirrored, and the sample doesn't wrap around. So a patch that's only on its
right edge can only be on the quilt's. The more seams a sample shows, the more forgiving it is.

A sample is one piece, and blank lines mean nothing. So they can't separate two swatches: `aa`, a
blank line and `bb` allow `b` below `a`. Describing a patch that's in no row does nothing, and there's
no warning, so check that its name has the same case as in the rows.

## Keeping squares and finishing the edge
Each of these works with `--svg` too.

**Whole blocks.** A block of several patches can be cut off by the edge of the quilt. `--edge` allows
only the patches that you name in the first and last rows and columns, and they all go in one option,
as in `--edge aG`. In stars, `a` is the cream background, so here no block is cut off:

    tmp/quilt samples/stars.txt -W 24 -H 28 --edge a > bed.txt

**A star in the centre.** `--keep` takes rows of patches from a file, or from standard input with
`-`. Each letter or digit stays, and each `.` is grown. The quilt is the file's size unless you give
a larger one. Then the file sits in the middle, with any odd spare column on the right, and any odd
spare row at the bottom:

    printf '.bc.\ndefg\nhijk\n.lm.\n' > star.txt
    tmp/quilt samples/stars.txt -W 24 -H 28 --keep star.txt --edge a

**Another corner.** `--redo TOP,LEFT,BOTTOM,RIGHT` treats that rectangle of the kept file as dots. It
counts the file's rows of patches and its columns from 1, ends included, and can be repeated. A block
that's only partly inside it grows back, since the rest of that block is kept:

    tmp/quilt samples/stars.txt --keep bed.txt --redo 1,1,10,10 --edge a > bed2.txt

## Adding a border
`--border PATCH,SQUARES` surrounds the pattern with one patch, that many squares deep. It's extra to
the width and height, so these stars with a cream border come out 30 by 34:

    tmp/quilt samples/stars.txt -W 24 -H 28 --border a,3 --svg > bordered.svg

A quilt has only one `--border`. `--keep`, `--redo` and `--edge` are about the pattern inside it, and
rows and columns in messages don't count the border.

A border's seams have to be in the sample, like any others. So the pattern is grown to fit it, and
here no star is cut off against the cream. There's no quilt if no pattern fits. If the sample never
has the border's patch both beside and below itself, it says that the patch can't be a border, and no
other size or kept squares will help.

That means a seed may give another pattern with a border than without. To frame one that you already
like, keep it. That only works if its edge already fits the border, as `--edge a` made bed.txt's do:

    tmp/quilt samples/stars.txt --keep bed.txt --border a,3 > framed.txt

**Redoing inside a saved border.** All of a kept file is pattern, since nothing in it says which
squares were a border. So blocks can grow in any part of a saved border that's under `--redo`, and
`--border` adds another round it. To leave the saved one whole, leave out `--border`, and redo only
squares that are inside it. Rows and columns now count that border, so with one that's 3 deep, the
corner that was `1,1,10,10` is `4,4,13,13`:

    tmp/quilt samples/stars.txt --keep framed.txt --redo 4,4,13,13 > framed2.txt

## When you don't get a quilt
If it says that it gave up, a quilt may still be possible, so try another `--seed` or more `--retries`.
If it says that there's no quilt, neither of those will help.

If a kept square breaks `--edge`, or makes a seam that the sample lacks with a kept neighbour, it
tells you the first one's row and column, counted as `--redo` counts.

If there's no quilt for some other reason, and the kept squares are to blame, it names the first that
doesn't fit with the size, the edge, the border and the kept squares before it. Try `--redo` round
that square, after which it may name a later one. Here it names row 28, column 12:

    tmp/quilt samples/stars.txt -W 24 -H 28 --seed 1 > saved.txt
    tmp/quilt samples/stars.txt --keep saved.txt -W 30 -H 34

The kept squares aren't blamed in this way if it would say that there's no quilt even with nothing
kept, or if it only gives up.

The program exits with 1 if the quilt is impossible or it gave up, 2 for a bad sample, kept file or
option, and 3 if output was lost. A closed pipe, as with `| head`, ends it quietly with 141.

## Limits
- A border's patch that's hard to fit makes it give up more often. At 24 by 28, ripples did so on 60
  seeds of 100 with a border of `a`, and on none with `d`. At 100 by 100, it gave up on every seed that
  was tried with `--border a,3` or `--border b,3`.
- A large `--redo` can give up, even though the kept quilt shows that the area can be filled. With
  ripples at 100 by 100, `--redo 26,26,75,75` gave up on 94 quilts of 96.
- A nearly rigid sample, whose patches fit together in very few ways, can run silently for tens of
  seconds at 500 by 500 before it gives up.

This table shows how long the supplied samples take.

| Sample | Patches | 100 by 100 | Seeds of 100 that gave up | 1,000 by 1,000 |
|-|-|-|-|-|
| stars | 34 | 2 ms | 0 | 0.08 s |
| trails | 24 | 15 ms | 0 | 1.4 s |
| ripples | 16 | 40 ms | 4 | gives up |

While a quilt grows, a square takes 3 bytes with up to 16 kinds of patch, 5 with up to 32, 6 with up
to 40, and otherwise 9. Stars at 4,000 by 4,000 took 1.4 s and 94 MB, and at 15,000 by 15,000, 21 s and
1.3 GB. A kept file adds about 4 bytes for each of its squares: redoing a quarter of that 4,000 by
4,000 took 2.2 s and 154 MB. With a border, the whole quilt takes a byte a square: one that was
30,000 deep took 6 s and 3.4 GB.

While a pick's effects spread, it also takes 16 bytes each time that a square loses choices, so that
the pick can be undone. That's most of the memory with a rigid sample, where one pick decides the
whole quilt. At 4,000 by 4,000, plain checks took 295 MB, and a repeating pattern of 17 patches took
1.8 GB.

## How it works
The rest of this page is for programmers.

The quilt grows on a board (src/board.stet), where each square has the patches that it may still be.
Those choices are a bitmask, of as few bytes as the sample needs (src/palette.stet, src/packed.stet).
One lookup for each byte gives what all four neighbours may be (src/unions.stet), and changes spread
until nothing shrinks. A change is tried first on a copy of the 11 by 11 squares around it, where a
dead end needs no undoing (src/window.stet), and a queue carries it on if it goes further
(src/board/trail.stet).

Then the square with the most choices is settled, with ties in reading order (src/ranking.stet), by
picking one of its patches. Each patch's chance is in proportion to its count in the sample. At a dead
end it unpicks a hole of a few squares and tries again, up to `--retries` times for each 8 by 8 block
(src/quilter.stet, src/board/unpick.stet).

`--keep`, `--edge` and the seams with a `--border` give each square a mask of what it may be
(src/allowed.stet). Everything else is crossed off before the first pick, and again in each hole
that's unpicked. The border itself is added last (src/border.stet).

src/failure.stet has the reasons that there can be no quilt. Before anything else, it looks for a kept
square that clashes with the edge or a kept neighbour (src/clash.stet), and then for a patch that can't
be a border. There's also no quilt if the first crossing off leaves a square with nothing. It then
starts again with nothing kept, and adds the kept squares one at a time, to find the one in the way
(src/misfit.stet).

To time a build on the three samples, run `bench/load.py tmp/quilt`.

## The proofs and tests in detail
The proofs go from when the input has been read to the quilt's grid of patches. Besides what's under
"What you can rely on", they show the following.
- **Seams (1).** The seams beside and between kept squares, and beside and within the border, are the
  sample's too. Each finished quilt's seams are also checked on every run, but the proof doesn't rest
  on that check.
- **Redoing (7).** Redoing an area turns all of it into dots, and nothing else.
- **Clashes (6, 9).** If any kept square breaks the edge, or makes a seam that the sample lacks with a
  kept neighbour, it names the first in reading order, with a reason that's true.
- **A patch that can't be a border (9).** It's named just when the sample never has it both beside and
  below itself, unless a clash is named first.
- **A square in the way (6, 9).** Any other square that it names is one that's kept. No quilt has
  it and the kept squares before it, with the size, edge and border that were asked for. Checking
  patches one by one finds a dead end with those squares, and none with just the earlier ones. If it
  says that there's no quilt and names no square, there's none even with nothing kept.
- **Tables (2).** Whatever a square's choices are, a lookup allows its neighbours exactly the patches
  that checking them one by one against the sample would.
- **Spreading (2).** At the start and after each step, squares have exactly the choices that checking
  patches one by one would leave them, within what `--keep`, `--edge` and `--border` allow. A pick
  is a dead end only if that checking would leave some square with nothing, and the pick is then
  undone. Unpicking changes nothing outside its hole.
- **The next square (4).** It has the most choices left, and is the first of those in reading order.
- **The pick (4).** Each of the square's choices has one ticket for every time that it's in the
  sample, and the pick is the choice whose ticket is drawn.
- **A step's moves.** It settles on the pick if it can, and otherwise crosses it off if it can. Only
  then does it spend a retry of that square's block, and unpick a hole of the size that NOTES.md gives.
- **It ends (5).** The search never loops forever or panics, and it only gives up at a block that has
  spent its `--retries`.

The proofs stop short in these places.
- The kept squares before a named one may have no quilt either, if only a search could show that.
- They take the libraries' claims as given, and don't show that the random numbers are fair.
- It's only tested that the search does nothing else to the choices before its first step, or between
  steps.

The tests compare with plain versions in src/plain.tests, and with a plain version of the whole
search in src/plain_search.tests. test/samples.py checks full-size quilts, and test/unchanged.py that
seeds still give the quilts that they did before the program was tuned. test/bed.py checks that
`--edge`, `--keep`, `--redo` and `--border` give 24 by 28 patterns for at least 95 seeds of 100, and
test/large.py that they work at 1,000 by 1,000. `stet test --scripts` runs them all.

To read the proofs, start with the claims on `grow` and `Quilter.settle` in src/quilter.stet, and on
`Board.restrict` in src/board.stet. src/fitting.stet and src/layout.stet have their terms, and
src/proofs/ has the lemmas. `stet doc FILE --code` prints a file without its proofs.
