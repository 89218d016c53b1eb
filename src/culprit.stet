// A kept square that's to blame for there being no quilt.
import ./grid { Side }
import ./patch { Patch }

// The column and row are the kept file's.
pub data Culprit { x: Size, y: Size, reason: Reason }

// The first two are clashes, which clash.stet finds. The last is found by misfit.stet.
pub type Reason =
  | breaks_edge(Patch)              // It's on the edge, which doesn't allow its patch.
  | lacks_seam(Patch, Side, Patch)  // The sample lacks its seam with a kept neighbour.
  | misfit                          // There's no quilt with it and the kept squares before it.

pub Culprit is Shown {
  fn text(self) -> LogLine {
    why: LogLine = match @reason {
      :breaks_edge(kind) => "it's on the edge, and --edge doesn't allow patch {patch.name(kind)}"
      :lacks_seam(kind, side, next) => "the sample has no seam with patch {patch.name(next)} {in_words(side)} patch {patch.name(kind)}"
      :misfit => "it doesn't fit with what else you asked for; try --redo round it"
    }

    "no quilt can keep row {@y + 1}, column {@x + 1} of the kept file: {why}"
  }
}

table in_words(side: Side) -> LogLine {
  :right => "to the right of"
  :below => "below"
  :left  => "to the left of"
  :above => "above"
}
