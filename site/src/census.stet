// Counts people from the parts of the frames that are visible.
import ./seams { Row, Seams, shows }

// A run of cells in one row, from a column to just before another.
pub data Span { row: Row, from: Int, to: Int } where from < to

// The cells that someone covers. They may lie beyond the sides of the picture.
pub type Silhouette = List<Span> where it.size > 0

// One relative, as one frame caught them.
pub data Figure { who: Int, frame: Int, silhouette: Silhouette }

pub type Showing = whole | cut | hidden

pub spec fn is_all_visible(figure: Figure, seams: Seams) -> Bool {
  every span in figure.silhouette {
    every column in span.from..span.to { shows(seams, figure.frame, column, span.row) }
  }
}

pub spec fn is_any_visible(figure: Figure, seams: Seams) -> Bool {
  any span in figure.silhouette {
    any column in span.from..span.to { shows(seams, figure.frame, column, span.row) }
  }
}

pub spec fn are_family(figures: [Figure], family_size: Int) -> Bool {
  every figure in figures { 0 <= figure.who < family_size }
}

// The rule of the game. Each relative has a figure that's visible down to the last cell, and not
// one cell is visible of any other figure of theirs.
pub spec fn has_everyone_once(figures: [Figure], family_size: Int, seams: Seams) -> Bool {
  every who in 0..family_size {
    any kept in 0..figures.size {
      figures[kept].who == who
        and is_all_visible(figures[kept], seams)
        and (every other in 0..figures.size {
          other == kept or figures[other].who != who or not is_any_visible(figures[other], seams)
        })
    }
  }
}

fn Span.is_inside(self, frame: Int, seams: Seams) -> Bool {
  require 0 <= frame <= seams.count()
  claim result == (every column in @from..@to { shows(seams, frame, column, @row) })

  (left, right) = seams.band(frame, @row)
  left <= @from and @to <= right
}

fn Span.reaches_into(self, frame: Int, seams: Seams) -> Bool {
  require 0 <= frame <= seams.count()
  claim result == (any column in @from..@to { shows(seams, frame, column, @row) })

  (left, right) = seams.band(frame, @row)
  max(left, @from) < min(right, @to)
}

pub fn Figure.showing(self, seams: Seams) -> Showing {
  claim (result == :whole) == is_all_visible(self, seams)
  claim (result == :hidden) == not is_any_visible(self, seams)

  if not (0 <= @frame <= seams.count()) { return :hidden }
  if not @silhouette.any(span => span.reaches_into(@frame, seams)) { return :hidden }
  if @silhouette.all(span => span.is_inside(@frame, seams)) { :whole } else { :cut }
}

// How many of one relative's figures are visible in full, and how many only in part.
pub data Tally { whole: Int, cut: Int }

pub fn Tally.is_right(self) -> Bool { @whole == 1 and @cut == 0 }

pub fn tally(figures: [Figure], who: Int, seams: Seams) -> Tally {
  claim result.whole == figures.count(figure => figure.who == who and is_all_visible(figure, seams))
  claim result.cut == figures.count(
    figure => figure.who == who
      and is_any_visible(figure, seams)
      and not is_all_visible(figure, seams)
  )

  Tally {
    whole: figures.count(figure => figure.who == who and figure.showing(seams) == :whole),
    cut: figures.count(figure => figure.who == who and figure.showing(seams) == :cut),
  }
}

pub fn is_finished(figures: [Figure], family_size: Int, seams: Seams) -> Bool {
  claim result == has_everyone_once(figures, family_size, seams)
  claim result == (every who in 0..family_size { tally(figures, who, seams).is_right() })

  for who in 0..family_size {
    if not tally(figures, who, seams).is_right() { return false }
  }

  true
}

// A finished picture never has two grandmothers, or half a dog. If any of a relative shows, then
// all of that figure does, and nothing shows of them anywhere else.
pub proof fn nobody_is_doubled_or_halved(
  figures: [Figure],
  family_size: Int,
  seams: Seams,
  a: Int,
  b: Int,
) {
  require is_finished(figures, family_size, seams)
  require 0 <= a < figures.size and 0 <= b < figures.size and 0 <= figures[a].who < family_size
  require is_any_visible(figures[a], seams)
  claim is_all_visible(figures[a], seams)
  claim if figures[b].who == figures[a].who and is_any_visible(figures[b], seams) { a == b }
}
