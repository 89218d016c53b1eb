# Notes

## Rules that must always hold
1. Every seam in my quilt is somewhere in my sample, the same way round. That includes those beside
   and between kept squares, and those beside and within the border.
2. The lookup tables leave a square exactly the choices that checking patches one by one would.
3. The same sample, kept file, options and seed always give me the same quilt.
4. The square that's settled next has the most choices left, and patches that are common in my
   sample are favoured.
5. It never tries forever. I get a whole quilt of the size I asked for, or a failure and no quilt.
6. It only tells me that a quilt is impossible when none of that size has my kept squares, my edge,
   my border and only the sample's patches and seams.
7. Every square that I keep is in my quilt where I put it, and every edge square is one that I
   allowed, however much was unpicked on the way.
8. If a kept square breaks `--edge`, or makes a seam that the sample lacks with a kept neighbour, I'm
   always told that there's no quilt, why, and which such square is first in reading order.
9. Every square of my border is the patch that I named, and it's as deep as I asked on all four sides.
10. If the sample never has my border's patch both beside and below itself, I'm told that it can't be
    a border. Only bad input, and a square that's named under rule 8, come first.
11. If I'd otherwise be told that there's no quilt, but wouldn't be with a kept file of all dots, a
    square is named. It's the first kept square in reading order for which I'd still be told so if
    every later square were a dot. Rules 8 and 10 come first.
12. When a kept square is named, no quilt of that size has all my kept squares, my edge and my border.
    Under rule 11, that's already so of that square and those before it.

## Other rules
- A pick that leads to a dead end is crossed off, which doesn't count as a retry. Only unpicking
  does, so `--retries 0` can still get past some dead ends.
- A retry is counted against the 8 by 8 block that holds the square being settled. It unpicks 2
  squares each way, but 3 on a block's every 8th retry, 4 on every 64th, and so on.
- Squares outside an unpicked area keep the choices they had, even if they lost some to a square
  that's now unpicked.
- Unpicking gives a square back only the choices that `--keep`, `--edge` and `--border` leave it.
- A block of several patches can be cut off by the pattern's edge, unless `--edge` or the seams with
  a border rule that out.
- `--edge` is about the pattern's edge, which isn't the kept file's if the pattern is larger.
- A border's patch may be beside itself in one part of the sample, and below itself in another.
- A seed may give another pattern with a border than without. The border's depth makes no difference.
- A pattern that's too large to hold even without its border is refused without naming `--border`.
- A square under `--redo` can't clash with anything, but its letter still has to be in the sample.
- "Gave up near row R, column C" counts in the pattern, since that square may be outside the kept file.
- A rectangle is four numbers in plain digits, with commas between them and no spaces or signs.
- A kept file has no `fabric` or `patch` lines. Its errors count every line, even blanks and comments.
- In a sample, a fabric is named before it's used, and nothing is described twice. A comment takes a
  whole line.
- A size is refused only if no list could hold it. A smaller one that memory can't hold ends the
  program with exit code 102.
