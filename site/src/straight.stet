// Finds out whether a film could be finished with seams that all run straight down the picture,
// which would be too easy.
import ./census {
  Figure, are_family, has_everyone_once, is_all_visible, is_any_visible, is_finished,
}
import ./seams { Offset, Row, Seams, most_seams, shows, straight_seam, strip_start, strip_width }

part proofs/straight

pub spec fn can_finish_straight(figures: [Figure], family_size: Int, seam_count: Int) -> Bool {
  any seams: Seams {
    seams.count() == seam_count
      and seams.is_straight()
      and has_everyone_once(figures, family_size, seams)
  }
}

pub fn has_straight_solution(figures: [Figure], family_size: Int, seam_count: Int) -> Bool {
  require 1 <= seam_count <= most_seams
  proved require are_family(figures, family_size)
  claim result == can_finish_straight(figures, family_size, seam_count)

  stops = List.filled_by(seam_count, seam => stops_of(figures, seam))
  search(figures, family_size, stops, Seams.straight(seam_count), 0)
}

// Leaves the seams before this one where they are, and tries it and the later ones at every stop.
fn search(
  figures: [Figure],
  family_size: Int,
  stops: [List<Bool>],
  seams: Seams,
  seam: Int,
) -> Bool {
  proved require are_family(figures, family_size)
  proved require 0 <= seam <= seams.count() and seams.is_straight() and stops.size == seams.count()
  proved require every s in 0..stops.size { marks_stops(stops[s], figures, s) }
  claim if result { can_finish_straight(figures, family_size, seams.count()) }
  claim result
    or (every other: Seams {
      if branches_from(other, seams, seam) { not has_everyone_once(figures, family_size, other) }
    })

  if seam == seams.count() { return is_finished(figures, family_size, seams) }
  for offset in 0..strip_width + 1 {
    invariant is_ruled_out_below(figures, family_size, seams, seam, offset)

    if not stops[seam][offset] {
      proof only_stops_need_trying(figures, family_size, seams, seam, offset)
      continue
    }

    if search(figures, family_size, stops, moved(seams, seam, offset), seam + 1) { return true }
  }

  false
}

fn moved(seams: Seams, seam: Int, offset: Offset) -> Seams {
  require 0 <= seam < seams.count()

  var list = seams.list
  list[seam] = straight_seam(offset)
  Seams { list }
}

fn stops_of(figures: [Figure], seam: Int) -> List<Bool> {
  require 0 <= seam < most_seams
  claim marks_stops(result, figures, seam)

  List.filled_by(strip_width + 1, offset => is_stop(figures, seam, offset))
}

// A straight seam that cuts nobody can slide left, with no change to the count, until it meets
// someone or the edge of its strip. So those are the only places to try. Both edges are always
// tried, since two seams that meet there hide the whole frame between them.
fn is_stop(figures: [Figure], seam: Int, offset: Offset) -> Bool {
  require 0 <= seam < most_seams

  if offset == 0 or offset == strip_width { return true }
  column = strip_start(seam) + offset
  not figures.any(it => covers(it, seam, column - 1) and covers(it, seam, column))
    and figures.any(it => covers(it, seam, column - 1))
}

// Whether the figure is in one of a seam's two frames, and has a cell in this column.
fn covers(figure: Figure, seam: Int, column: Int) -> Bool {
  seam <= figure.frame <= seam + 1 and figure.silhouette.any(span => span.from <= column < span.to)
}
