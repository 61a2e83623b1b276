// Tells one finished picture of a film from another, and finds every one that its knots can make.
import ./census { Figure, Span, has_everyone_once, is_all_visible, is_any_visible }
import ./corridor { Corridor }
import ./film { Film }
import ./seams { Seam, Seams, most_seams, straight_seam, strip_width }

// Which of a film's figures are in a picture. A figure is one relative in one frame, so this says
// which frame each relative comes from, and nothing of how the seams run.
pub type Picture = List<Bool>

// Some of a film's pictures, each with seams that make it.
pub type Pictures = Map<Picture, Seams>

pub spec fn finishes(seams: Seams, film: Film) -> Bool {
  seams.count() == film.reel.seam_count()
    and has_everyone_once(film.figures, film.reel.family_size(), seams)
}

pub fn as_print(seams: Seams, film: Film) -> Seams? {
  claim result == if finishes(seams, film) { some(seams) } else { none }

  if seams.count() == film.reel.seam_count() and film.is_finished_by(seams) { seams } else { none }
}

pub fn picture_of(seams: Seams, film: Film) -> Picture {
  claim result.size == film.figures.size
  claim every i, figure in film.figures { result[i] == is_all_visible(figure, seams) }

  film.figures.map(figure => figure.showing(seams) == :whole)
}

// The pictures that these cuts finish, in the order that they first come, each with its last cut.
pub fn pictures_among(cuts: [Seams], film: Film) -> Pictures {
  var pictures = Pictures()
  for cut in cuts {
    if as_print(cut, film) is not none { pictures[picture_of(cut, film)] = cut }
  }

  pictures
}

// The maker's own picture comes first, and keeps the maker's own seams.
pub fn all_pictures(film: Film) -> Pictures {
  cuts = search(film.figures, [], Edges(film.reel.seam_count()))
  pictures_among([film.solution] + cuts + [film.solution], film)
}

// Frame n shows from edge n to edge n + 1. The first and the last edge are the picture's own sides,
// which can't move, and the rest are the seams.
type Edges { corridors: List<Corridor> } where 3 <= corridors.size <= most_seams + 2

fn Edges.new(seam_count: Int) -> Edges {
  require 1 <= seam_count <= most_seams

  corridors = List.filled_by(
    seam_count + 2,
    edge => Corridor(
      if edge > seam_count { strip_width } else { 0 },
      if edge > 0 { strip_width } else { 0 },
    ),
  )

  Edges { corridors }
}

// Leaves just the seams that show all of this span, or else just those that show none of it. A
// frame's edges are on either side of its middle, so each has to do its own part.
fn Edges.settle_span(edit self, frame: Int, span: Span, is_shown: Bool) {
  require 0 <= frame < @corridors.size - 1

  (start, middle) = (frame * strip_width, (frame + 1) * strip_width)
  if is_shown {
    @corridors[frame].narrow(span.row, 0, span.from - start)
    @corridors[frame + 1].narrow(span.row, span.to - middle, strip_width)
    return
  }

  if span.from < middle {
    @corridors[frame].narrow(span.row, min(span.to, middle) - start, strip_width)
  }

  if span.to > middle {
    @corridors[frame + 1].narrow(span.row, 0, max(span.from, middle) - middle)
  }
}

fn Edges.settle(edit self, figure: Figure, is_shown: Bool) {
  require 0 <= figure.frame < @corridors.size - 1

  for span in figure.silhouette { @settle_span(figure.frame, span, is_shown) }
}

fn Edges.thread(self) -> Seams? {
  var list = List<Seam>()
  for corridor in @corridors[1..@corridors.size - 1] { list.push(try corridor.thread()) }
  Seams { list }
}

// Whether the next figure can be shown, or hidden, with its relative still in the picture once.
fn is_in_order(figures: [Figure], settled: [Bool], is_shown: Bool) -> Bool {
  require settled.size < figures.size

  who = figures[settled.size].who
  for i, was_shown in settled {
    if was_shown and figures[i].who == who { return not is_shown }
  }

  is_shown or figures[settled.size + 1..].any(later => later.who == who)
}

// Tries both ways with each figure after those that are settled, which `edges` show or hide.
fn search(figures: [Figure], settled: [Bool], edges: Edges) -> List<Seams> {
  if edges.corridors.any(it => it.is_blocked()) { return [] }
  if settled.size == figures.size {
    return if edges.thread() is some(seams) { [seams] } else { [] }
  }

  var cuts = List<Seams>()
  for is_shown in [true, false] {
    if not is_in_order(figures, settled, is_shown) { continue }
    var narrowed = edges
    narrowed.settle(figures[settled.size], is_shown)
    cuts.append(search(figures, settled + [is_shown], narrowed))
  }

  cuts
}
