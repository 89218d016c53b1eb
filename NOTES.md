# Notes

## Rules that must always hold
1. Every seam in my quilt is somewhere in my sample, the same way round. That includes those beside
   and between kept squares, and those beside and within the border.
2. The lookup tables leave a square exactly the choices that checking patches one by one would.
3. The same sample, kept file, options and seed always give me the same quilt.
4. The square that's settled next has the most choices left, and patches that are common in my
   sample are favoured.
5. It never tries forever. I get a whole quilt of the size I asked for, or a failure and no quilt.
6. It only tells me that there's no quilt, with or without a reason, when none of that size has my
   kept squares, my edge, my border and only the sample's patches and seams. If it names a square
   that's in the way, that's already so with just that kept square and those before it.
7. Every square that I keep is in my quilt where I put it, and every edge square is one that I
   allowed, however much was unpicked on the way.
8. Every square of my border is the patch that I named, and it's as deep as I asked on all four sides.
9. I'm always told the first of these that's true:
   - **Bad input.** There's a mistake in my sample, my kept file or an option.
   - **A clash.** A kept square breaks `--edge`, or makes a seam that the sample lacks with a kept
     neighbour. I'm told why, and which such square is first in reading order.
   - **A patch that can't be a border.** The sample never has it both beside and below itself.
   - **A square in the way.** I'd otherwise be told that there's no quilt, but wouldn't be with a kept
     file of all dots. The square that's named is the first kept one in reading order for which I'd
     still be told so if every later square were a dot.

## Other rules
- A pick that leads to a dead end is crossed off, which doesn't count as a retry. Only unpicking
  does, so `--retries 0` can still get past some dead ends.
- A retry is counted against the block that holds the square being settled. It unpicks 2 squares each
  way, but 3 on a block's every 8th retry, 4 on every 64th, and so on. Squares further off get no
  choices back, even if they lost some to a square that's now unpicked.
- `--edge` is about the pattern's edge, which isn't the kept file's if the pattern is larger. So are
  the row and column where it gave up, since that square may be outside the kept file.
- A border's patch may be beside itself in one part of the sample, and below itself in another.
- A border's depth makes no difference to the pattern that a seed gives.
- A square under `--redo` can't clash with anything, but its letter still has to be in the sample.
- A rectangle is four numbers in plain digits, with commas between them and no spaces or signs.
- A kept file has no `fabric` or `patch` lines. Its errors count every line, even blanks and comments.
- In a sample, a fabric is named before it's used, and nothing is described twice. A comment takes a
  whole line.
- A size is refused only if no list could hold it, and `--border` is named only if the pattern would
  fit without it. A smaller size that memory can't hold ends the program with exit code 102.
