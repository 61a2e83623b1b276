// Shows that the search for a film's pictures misses none, and that pictures keep their order.
part of pictures

spec fn edge_of(seams: Seams, edge: Int) -> Seam {
  if edge <= 0 { return straight_seam(0) }
  if edge > seams.count() { straight_seam(strip_width) } else { seams.list[edge - 1] }
}

spec fn Edges.admit(self, seams: Seams) -> Bool {
  seams.count() == @corridors.size - 2
    and (every edge, corridor in @corridors { corridor.admits(edge_of(seams, edge)) })
}

// Whether all of the span is visible if it's to be shown, and none of it if it isn't.
spec fn is_span_settled(frame: Int, span: Span, is_shown: Bool, seams: Seams) -> Bool {
  every column in span.from..span.to { shows(seams, frame, column, span.row) == is_shown }
}

spec fn is_settled(figure: Figure, is_shown: Bool, seams: Seams) -> Bool {
  if is_shown { is_all_visible(figure, seams) } else { not is_any_visible(figure, seams) }
}

spec fn follows(figures: [Figure], settled: [Bool], seams: Seams) -> Bool {
  settled.size <= figures.size
    and (every i, is_shown in settled { is_settled(figures[i], is_shown, seams) })
}

// Nobody is cut, and each figure's relative is whole in just one place.
spec fn is_tidy(figures: [Figure], seams: Seams) -> Bool {
  every i, figure in figures {
    (is_all_visible(figure, seams) or not is_any_visible(figure, seams))
      and (any kept in figures { kept.who == figure.who and is_all_visible(kept, seams) })
      and (every other in figures[..i] {
        other.who != figure.who
          or not is_all_visible(other, seams)
          or not is_all_visible(figure, seams)
      })
  }
}

spec fn show_alike(figures: [Figure], a: Seams, b: Seams) -> Bool {
  a.count() == b.count()
    and (every it in figures {
      is_all_visible(it, a) == is_all_visible(it, b)
        and is_any_visible(it, a) == is_any_visible(it, b)
    })
}

spec fn has_one_like(cuts: [Seams], figures: [Figure], seams: Seams) -> Bool {
  any cut in cuts { show_alike(figures, cut, seams) }
}

// What `settle_span` asks of a frame's two edges.
spec fn edges_settle(frame: Int, span: Span, is_shown: Bool, seams: Seams) -> Bool {
  left = frame * strip_width + offset_at(edge_of(seams, frame), span.row)
  middle = (frame + 1) * strip_width
  right = middle + offset_at(edge_of(seams, frame + 1), span.row)
  if is_shown { return left <= span.from and span.to <= right }
  (span.from >= middle or min(span.to, middle) <= left)
    and (span.to <= middle or right <= max(span.from, middle))
}

proof fn each_edge_does_its_part(frame: Int, span: Span, is_shown: Bool, seams: Seams) {
  require 0 <= frame <= seams.count()
  claim is_span_settled(frame, span, is_shown, seams) == edges_settle(frame, span, is_shown, seams)

  // The band runs from one edge to the other, and has the frame's middle in it.
  (left, right) = seams.band(frame, span.row)
  prove left == frame * strip_width + offset_at(edge_of(seams, frame), span.row)
  prove right == (frame + 1) * strip_width + offset_at(edge_of(seams, frame + 1), span.row)
  prove left <= (frame + 1) * strip_width <= right

  // So a band that has any columns can't get past a span that's astride the middle.
  first = max(left, span.from)
  prove if first < min(right, span.to) { shows(seams, frame, first, span.row) }
  prove shows(seams, frame, span.from, span.row) == (left <= span.from < right)
}

proof fn a_finished_cut_is_tidy(seams: Seams, film: Film) {
  require finishes(seams, film)
  claim is_tidy(film.figures, seams)

  prove every it in film.figures { 0 <= it.who < film.reel.family_size() }
  prove every it in film.figures {
    if is_all_visible(it, seams) { is_any_visible(it, seams) }
  }
}

proof fn cuts_that_show_alike_are_one_picture(cut: Seams, seams: Seams, film: Film) {
  require finishes(seams, film) and show_alike(film.figures, cut, seams)
  claim finishes(cut, film) and picture_of(cut, film) == picture_of(seams, film)
}

// A cut adds nothing if it's unfinished or a repeat, and otherwise its picture goes last.
proof fn one_more_cut(cuts: [Seams], at: Int, film: Film) {
  require 0 <= at < cuts.size

  spec earlier = order_of(cuts[..at], film)
  spec picture = picture_of(cuts[at], film)
  claim if finishes(cuts[at], film) and not earlier.has(picture) {
    identical(order_of(cuts[..at + 1], film), earlier + [picture])
  } else {
    identical(order_of(cuts[..at + 1], film), earlier)
  }

  prove identical(cuts[..at + 1][..at], cuts[..at])
  prove identical(cuts[..at + 1].last(), some(cuts[at]))
  prove identical(order_of(cuts[..at + 1][..at], film), earlier)
  spec longer = cuts[..at + 1]
  prove longer.size - 1 == at
  prove identical(order_of(longer[..longer.size - 1], film), earlier)
  prove if not finishes(cuts[at], film) { identical(order_of(longer, film), earlier) } by {
    unfold order_of(longer, film) 1
  }

  prove if earlier.has(picture) { identical(order_of(longer, film), earlier) } by {
    unfold order_of(longer, film) 1
  }

  prove if finishes(cuts[at], film) and not earlier.has(picture) {
    identical(order_of(longer, film), earlier + [picture])
  } by {
    unfold order_of(longer, film) 1
  }
}

proof fn pictures_are_in_their_own_order(pictures: Pictures, count: Int, film: Film) {
  require are_pictures_of(pictures, film) and 0 <= count <= pictures.size
  claim order_of(pictures.values()[..count], film) == pictures.keys()[..count]

  if count == 0 { return }
  pictures_are_in_their_own_order(pictures, count - 1, film)
  one_more_cut(pictures.values(), count - 1, film)
}
