# Reviews

## 2027-01-07, at 51db030 (after `--border`)
**No bug found.**

### What I tried
- 20,000 random jobs with up to 62 patches, mixing `--keep`, `--redo`, `--edge` and `--border`, against
  a separate checker. All 15,326 quilts had the right size, border, kept squares, edge and seams, and
  their pictures had the same squares as their letters. All 1,089 clashes named the right square. A
  brute-force search agreed with 3,498 answers of "no quilt", and couldn't finish on the other 85.
- 4,000 random and nearly rigid samples at 100 by 100, of which the slowest took 4 s. Some of them at
  400 by 400 and as long strips, and stars with a border at 4,000 by 4,000 and 5,000,000 by 1.
- Malformed, zero and huge borders, and one on each side of the size limit. Odd seeds and rectangles.
- CRLF, a byte order mark, UTF-16, rows that spell `patch` or `fabric`, and empty or missing files.
- README.md's examples, a quilt piped back as the sample or the kept file, a reported seed used
  again, and a full or closed output.

I read the pictures as XML, but had nothing to view them with.

### For the owner to decide
These aren't bugs by the spec or the notes, but a quilter could be caught out.
1. **A quilt that was grown with no thought of a border can rarely be framed.** For each supplied
   sample, I grew seeds 1 to 100 at 24 by 28, and gave them to `--keep - --border a,3`. All 300 exited
   with 1. Stars grown with `--edge a` can be framed. This follows from the open question in NOTES.md,
   as does cream being the only border for stars. Should a border's seams have to be in the sample?
2. **That refusal doesn't say which square is in the way.** With stars, a kept file of just `e` and
   `--border a,1` gives only "no quilt of that size…". The message is the same when the patch can't be
   a border at all, as with `--border G,1`. So a quilter can't tell what to `--redo`, or if it'd help.
3. **Some borders give up on every seed at 100 by 100.** Ripples with `--border a,3` or `b,3` gave up
   on all of seeds 1 to 100, though a quilt of just that patch would do. The message suggests another
   seed or more retries, but seed 1 with `a` gave up with `--retries 100000` too. `d` never gave up.
4. **A saved quilt's border counts as pattern when it's kept.** Save stars with `--border a,3`, and
   give that file to `--keep` with `--redo 1,1,10,10`. Blocks grow in the old border, with no warning.
   Giving `--border` again adds a second one. To redo a corner, the border has to be cut off by hand.
