# Notes

## Open questions
- **Is "most choices left" meant?** SPEC.md settles the square with the *most* choices first.
  Programs of this kind usually take the one with the fewest, which gives up less often on some
  samples, and more often on ripples. The spec says it twice over ("least certain"), so it's
  followed as written.
- **Are 62 kinds of patch enough?** SPEC.md speaks of "a few dozen" and leaves the samples to the
  builder. A patch is written as one letter or digit, so a square's choices fit in one 64-bit word.
  More kinds would need longer names and a wider mask.
- **Should it start afresh before it gives up?** SPEC.md asks for local retries, so it can give up
  on a quilt that's possible. With the rows `bbTT TVVn TnTV TVnb`, over half of seeds give up at 100
  by 100, though all T would do, and `--retries 100000` cures that. With `kIdklC9 Cxx9Idy 8y3YYca
  8IYdla9 d8cYIll dcBalyc`, seeds 1 to 100 all give up at the sample's own size, even with that many.
  Restarts or full backtracking could find more quilts, but a failure would take longer.
- **Do huge quilts from rigid samples matter?** They take many times the board's memory, as
  README.md says. SPEC.md only speaks of 100 squares a side, where it's about a megabyte. Logging
  each square just once for undoing would need less, but adds work to the hot loop.

## Rules that must always hold
1. Every seam in my quilt is somewhere in my sample, the same way round.
2. The lookup tables leave a square exactly the choices that checking patches one by one would.
3. The same sample, options and seed always give me the same quilt.
4. The square that's settled next has the most choices left, and patches that are common in my
   sample are favoured.
5. It never tries forever. I get a whole quilt of the size I asked for, or a failure and no quilt.
6. It only tells me that a quilt is impossible when it is.

## Other rules
- A pick that leads to a dead end is crossed off, which doesn't count as a retry. Only unpicking
  does, so `--retries 0` can still get past some dead ends.
- A retry is counted against the 8 by 8 block that holds the square being settled. It unpicks 2
  squares each way, but 3 on a block's every 8th retry, 4 on every 64th, and so on.
- Squares outside an unpicked area keep the choices they had, even if they lost some to a square
  that's now unpicked.
- A block of several patches can be cut off by the quilt's edge.
- In a sample, a fabric is named before it's used, and nothing is described twice. A comment takes a
  whole line.
- A size is refused only if no list could hold it. A smaller one that memory can't hold ends the
  program with exit code 102.
