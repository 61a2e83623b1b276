// Tells one finished picture of a film from another, and finds every one that its knots can make.
import ./census { Figure, Span, has_everyone_once, is_all_visible, is_any_visible }
import ./corridor { Corridor, offset_at }
import ./film { Film }
import ./seams { Row, Seam, Seams, most_seams, shows, straight_seam, strip_width }

part proofs/pictures

// Which of a film's figures are in a picture. A figure is one relative in one frame, so this says
// which frame each relative comes from, and nothing of how the seams run.
pub type Picture = List<Bool>

// Some of a film's pictures, each with seams that make it.
pub type Pictures = Map<Picture, Seams>

pub spec fn finishes(seams: Seams, film: Film) -> Bool {
  seams.count() == film.reel.seam_count()
    and has_everyone_once(film.figures, film.reel.family_size(), seams)
}

pub fn as_print(seams: Seams, film: Film) -> Seams? {
  claim result == if finishes(seams, film) { some(seams) } else { none }

  if seams.count() == film.reel.seam_count() and film.is_finished_by(seams) { seams } else { none }
}

pub fn picture_of(seams: Seams, film: Film) -> Picture {
  claim result.size == film.figures.size
  claim every i, figure in film.figures { result[i] == is_all_visible(figure, seams) }

  film.figures.map(figure => figure.showing(seams) == :whole)
}

pub spec fn are_pictures_of(pictures: Pictures, film: Film) -> Bool {
  every picture, seams in pictures { finishes(seams, film) and picture_of(seams, film) == picture }
}

pub spec fn are_all_pictures_of(pictures: Pictures, film: Film) -> Bool {
  are_pictures_of(pictures, film)
    and (every seams: Seams {
      not finishes(seams, film) or pictures.has(picture_of(seams, film))
    })
}

pub spec fn makes(seams: Seams, picture: Picture, film: Film) -> Bool {
  finishes(seams, film) and picture_of(seams, film) == picture
}

pub spec fn is_among(picture: Picture, cuts: [Seams], film: Film) -> Bool {
  any cut in cuts { makes(cut, picture, film) }
}

spec fn comes_from(who: Int, frame: Int, seams: Seams, film: Film) -> Bool {
  any it in film.figures {
    it.who == who and it.frame == frame and is_all_visible(it, seams)
  }
}

// Two cuts are the same picture just when each relative comes from the same frame in both.
pub proof fn a_picture_is_who_comes_from_where(a: Seams, b: Seams, film: Film) {
  claim (picture_of(a, film) == picture_of(b, film)) == (every who: Int {
    every frame: Int {
      comes_from(who, frame, a, film) == comes_from(who, frame, b, film)
    }
  })

  prove every i, it in film.figures {
    comes_from(it.who, it.frame, a, film) == picture_of(a, film)[i]
      and comes_from(it.who, it.frame, b, film) == picture_of(b, film)[i]
  }
}

// The pictures that these cuts finish, each where it first comes.
pub spec fn order_of(cuts: [Seams], film: Film) -> [Picture] {
  last = cuts.last() else return []
  earlier = order_of(cuts[..cuts.size - 1], film)
  is_new = finishes(last, film) and not earlier.has(picture_of(last, film))
  if is_new { earlier + [picture_of(last, film)] } else { earlier }
}

// Every picture in `before` has the same place in `after`.
pub spec fn keeps_places(before: [Picture], after: [Picture]) -> Bool {
  before.size <= after.size and (every i, picture in before { after[i] == picture })
}

pub proof fn later_cuts_move_no_picture(cuts: [Seams], later: [Seams], film: Film) {
  claim keeps_places(order_of(cuts, film), order_of(cuts + later, film))

  if later.size > 0 {
    later_cuts_move_no_picture(cuts, later[..later.size - 1], film)
  }
}

// The pictures that these cuts finish, in the order that they first come, each with its last cut.
pub fn pictures_among(cuts: [Seams], film: Film) -> Pictures {
  claim are_pictures_of(result, film)
  claim result.keys() == order_of(cuts, film)
  claim every _, cut in result { cuts.has(cut) }
  claim every picture: Picture { result.has(picture) == is_among(picture, cuts, film) }
  claim if cuts.last() is some(last) and finishes(last, film) {
    result.get(picture_of(last, film)) == last
  }

  var pictures = Pictures()
  for at, cut in cuts {
    invariant pictures.keys() == order_of(cuts[..at], film)

    proof one_more_cut(cuts, at, film)
    spec before = pictures.keys()
    spec picture = picture_of(cut, film)
    prove pictures.has(picture) == before.has(picture)
    prove before.has(picture) == order_of(cuts[..at], film).has(picture)
    if as_print(cut, film) is not none { pictures[picture_of(cut, film)] = cut }
    prove pictures.keys()
      == if finishes(cut, film) and not before.has(picture) { before + [picture] } else { before }
  }

  pictures
}

pub fn one_cut_of_each(cuts: [Seams], film: Film) -> List<Seams> {
  claim every picture: Picture {
    is_among(picture, result, film) == is_among(picture, cuts, film)
  }

  claim order_of(result, film) == order_of(cuts, film)

  pictures = pictures_among(cuts, film)
  proof pictures_are_in_their_own_order(pictures, pictures.size, film)
  pictures.values()
}

// The maker's own picture comes first, and keeps the maker's own seams.
pub fn all_pictures(film: Film) -> Pictures {
  claim are_all_pictures_of(result, film)

  cuts = search(film.figures, [], Edges(film.reel.seam_count()))
  prove every seams: Seams {
    if finishes(seams, film) {
      any cut in cuts {
        finishes(cut, film) and picture_of(cut, film) == picture_of(seams, film)
      }
    }
  } by {
    a_finished_cut_is_tidy(seams, film)
    prove every cut in cuts {
      if show_alike(film.figures, cut, seams) {
        finishes(cut, film) and picture_of(cut, film) == picture_of(seams, film)
      }
    } by {
      cuts_that_show_alike_are_one_picture(cut, seams, film)
    }
  }

  pictures_among([film.solution] + cuts + [film.solution], film)
}

// Frame n shows from edge n to edge n + 1. The first and the last edge are the picture's own sides,
// which can't move, and the rest are the seams.
type Edges { corridors: List<Corridor> } where 3 <= corridors.size <= most_seams + 2

fn Edges.new(seam_count: Int) -> Edges {
  require 1 <= seam_count <= most_seams
  claim result.corridors.size == seam_count + 2
  claim every seams: Seams { result.admit(seams) == (seams.count() == seam_count) }

  corridors = List.filled_by(
    seam_count + 2,
    edge => Corridor(
      if edge > seam_count { strip_width } else { 0 },
      if edge > 0 { strip_width } else { 0 },
    ),
  )

  Edges { corridors }
}

// Leaves just the seams that show all of this span, or else just those that show none of it. A
// frame's edges are on either side of its middle, so each has to do its own part.
fn Edges.settle_span(edit self, frame: Int, span: Span, is_shown: Bool) {
  require 0 <= frame < @corridors.size - 1
  claim @corridors.size == old @corridors.size
  claim every seams: Seams {
    @admit(seams) == ((old self).admit(seams) and is_span_settled(frame, span, is_shown, seams))
  }

  prove every seams: Seams {
    if seams.count() == @corridors.size - 2 {
      is_span_settled(frame, span, is_shown, seams) == edges_settle(frame, span, is_shown, seams)
    }
  } by {
    each_edge_does_its_part(frame, span, is_shown, seams)
  }

  (start, middle) = (frame * strip_width, (frame + 1) * strip_width)
  if is_shown {
    @corridors[frame].narrow(span.row, 0, span.from - start)
    @corridors[frame + 1].narrow(span.row, span.to - middle, strip_width)
    return
  }

  if span.from < middle {
    @corridors[frame].narrow(span.row, min(span.to, middle) - start, strip_width)
  }

  if span.to > middle {
    @corridors[frame + 1].narrow(span.row, 0, max(span.from, middle) - middle)
  }
}

fn Edges.settle(edit self, figure: Figure, is_shown: Bool) {
  require 0 <= figure.frame < @corridors.size - 1
  claim @corridors.size == old @corridors.size
  claim every seams: Seams {
    @admit(seams) == ((old self).admit(seams) and is_settled(figure, is_shown, seams))
  }

  for span in figure.silhouette { @settle_span(figure.frame, span, is_shown) }
}

fn Edges.thread(self) -> Seams? {
  claim if result is some(seams) { @admit(seams) }
  claim if result is none {
    every seams: Seams { not @admit(seams) }
  }

  last = @corridors.size - 1
  if not @corridors[0].admits_straight(0) or not @corridors[last].admits_straight(strip_width) {
    return none
  }

  var list = List<Seam>()
  for edge in 1..last { list.push(try @corridors[edge].thread()) }

  Seams { list }
}

// Whether the next figure can be shown, or hidden, with its relative still in the picture once.
fn is_in_order(figures: [Figure], settled: [Bool], is_shown: Bool) -> Bool {
  require settled.size < figures.size
  claim every seams: Seams {
    if is_tidy(figures, seams)
        and follows(figures, settled, seams)
        and is_settled(figures[settled.size], is_shown, seams) {
      result
    }
  }

  who = figures[settled.size].who
  for i, was_shown in settled {
    if was_shown and figures[i].who == who { return not is_shown }
  }

  is_shown or figures[settled.size + 1..].any(later => later.who == who)
}

// Tries both ways with each figure after those that are settled, which `edges` show or hide.
fn search(figures: [Figure], settled: [Bool], edges: Edges) -> List<Seams> {
  proved require settled.size <= figures.size
  proved require every figure in figures { 0 <= figure.frame < edges.corridors.size - 1 }
  proved require every seams: Seams {
    if edges.admit(seams) { follows(figures, settled, seams) }
  }

  claim every seams: Seams {
    if edges.admit(seams) and is_tidy(figures, seams) { has_one_like(result, figures, seams) }
  }

  if edges.corridors.any(it => it.is_blocked()) { return [] }
  if settled.size == figures.size {
    return if edges.thread() is some(seams) { [seams] } else { [] }
  }

  search_with(figures, settled, edges, true) + search_with(figures, settled, edges, false)
}

fn search_with(figures: [Figure], settled: [Bool], edges: Edges, is_shown: Bool) -> List<Seams> {
  proved require settled.size < figures.size
  proved require every figure in figures { 0 <= figure.frame < edges.corridors.size - 1 }
  proved require every seams: Seams {
    if edges.admit(seams) { follows(figures, settled, seams) }
  }

  claim every seams: Seams {
    if edges.admit(seams)
        and is_tidy(figures, seams)
        and is_settled(figures[settled.size], is_shown, seams) {
      has_one_like(result, figures, seams)
    }
  }

  if not is_in_order(figures, settled, is_shown) { return [] }
  var narrowed = edges
  narrowed.settle(figures[settled.size], is_shown)
  search(figures, settled + [is_shown], narrowed)
}
