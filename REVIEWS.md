# Reviews

## 2027-01-07, at 51db030 (after `--border`)
**No bug found.**

### What I tried
- 20,000 random jobs with up to 62 patches, mixing `--keep`, `--redo`, `--edge` and `--border`, against
  a separate checker. All 15,326 quilts had the right size, border, kept squares, edge and seams, and
  their pictures had the same squares as their letters. All 1,089 clashes named the right square. A
  brute-force search agreed with 3,498 answers of "no quilt", and couldn't finish on the other 85.
- 4,000 random and nearly rigid samples at 100 by 100, of which the slowest took 4 s. Some of them at
  400 by 400 and as long strips, and stars with a border at 4,000 by 4,000 and 5,000,000 by 1.
- Malformed, zero and huge borders, and one on each side of the size limit. Odd seeds and rectangles.
- CRLF, a byte order mark, UTF-16, rows that spell `patch` or `fabric`, and empty or missing files.
- README.md's examples, a quilt piped back as the sample or the kept file, a reported seed used
  again, and a full or closed output.

I read the pictures as XML, but had nothing to view them with.

### For the owner to decide
These aren't bugs by the spec or the notes, but a quilter could be caught out.
1. **A quilt that was grown with no thought of a border can rarely be framed.** For each supplied
   sample, I grew seeds 1 to 100 at 24 by 28, and gave them to `--keep - --border a,3`. All 300 exited
   with 1. Stars grown with `--edge a` can be framed. This follows from the open question in NOTES.md,
   as does cream being the only border for stars. Should a border's seams have to be in the sample?
2. **That refusal doesn't say which square is in the way.** With stars, a kept file of just `e` and
   `--border a,1` gives only "no quilt of that size…". The message is the same when the patch can't be
   a border at all, as with `--border G,1`. So a quilter can't tell what to `--redo`, or if it'd help.
3. **Some borders give up on every seed at 100 by 100.** Ripples with `--border a,3` or `b,3` gave up
   on all of seeds 1 to 100, though a quilt of just that patch would do. The message suggests another
   seed or more retries, but seed 1 with `a` gave up with `--retries 100000` too. `d` never gave up.
4. **A saved quilt's border counts as pattern when it's kept.** Save stars with `--border a,3`, and
   give that file to `--keep` with `--redo 1,1,10,10`. Blocks grow in the old border, with no warning.
   Giving `--border` again adds a second one. To redo a corner, the border has to be cut off by hand.

## 2027-01-07, at 94f78d7 (a second look, where the first didn't go)
**No bug found.**

### What I tried
- Looked at the pictures, drawn by a small renderer of my own and not by a browser, and without the
  stitches. The three samples, and all eight shapes at all four turns, are as README.md describes.
- 1,748 samples in traditional designs, such as bargello, log cabin, rings and Trip Around the World,
  with and without a frame or one wrong square. I grew them from 24 by 28 to 500 by 500, and every
  quilt had only its sample's seams. At 100 by 100, the slowest took about 1 s.
- Eight minutes of mutating samples to make 100 by 100 slow. The winners took up to 35 s during that
  search, but at most 1.4 s when rerun, so I put that down to the machine.
- Changes that shouldn't alter the pattern, on 1,658 jobs: renaming the patches in order, an `--edge`
  of every patch, a kept file of dots or of the finished quilt, more retries, and a deeper border.
  None did. Nor did valgrind's emulated processor, on 10 jobs.
- Redoing, enlarging and keeping scattered squares of 100 quilts from each supplied sample. How often
  patches are picked. A 4,000 by 4,000 sample, 10,000 `--redo`s, and sizes that exit with 102.
- Input and output that stall for two minutes, closed streams, links, folders, names that aren't
  UTF-8, odd white space, malformed `fabric` and `patch` lines, and repeated options.

### For the owner to decide
These aren't bugs by the spec or the notes. The numbers carry on from the review above.

5. **A repeated `--keep`, `--edge` or `--border` drops the earlier one, with no warning,** though
   `--redo` adds up. `--border G,1 --border a,1` gives one border of `a`, where a quilter may have
   meant an inner and an outer one. With stars at 6 by 4, `--edge aG` gives a quilt, but
   `--edge a --edge G` says that there's none. Should a repeat be refused?
6. **Redoing a large area can give up, though the kept quilt shows that it can be filled.** I grew
   ripples from seeds 1 to 100, and redid each with its seed plus 1,000. At 24 by 28,
   `--redo 3,3,26,22` gave up on 32. At 100 by 100, `--redo 26,26,75,75` gave up on 94 of 96, and the
   first still did with `--retries 100000`. Stars and trails never gave up on these.
7. **A saved quilt can't always be enlarged, and the refusal names no square.** Of 100 stars quilts
   at 24 by 28, 31 (seed 1 among them) had no quilt with `--keep - -W 30 -H 34`. A separate checker
   agreed on all 100. Seed 1 grown with `--edge a` can be enlarged. As in 2, a quilter can't tell
   what to `--redo`.
8. **Two slips in a sample pass without a warning.** A blank line doesn't separate swatches, so the
   rows `aa`, `aa`, a blank, `bb`, `bb` allow `b` below `a`. And `patch A …` is accepted when the rows
   only have `a`, which is then drawn in a default colour.
9. **Giving up on a very large quilt can be slow, and nothing is printed meanwhile.** A 61 by 61
   bargello of 60 patches with one wrong square took 0.1 s at 300 by 300. It gave up after 19 s at 500
   by 500, and after 102 s at 1,000 by 1,000. SPEC.md only promises seconds at 100 by 100.
