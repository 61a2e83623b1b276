// Finds out whether a film could be finished without bending a seam, which would be too easy.
import ./census { Figure, is_finished }
import ./seams { Offset, Seam, Seams, straight_seam, strip_start, strip_width }

pub fn has_straight_solution(figures: [Figure], family_size: Int, seam_count: Int) -> Bool {
  var choices: List<List<Seam>> = [[]]
  for seam in 0..seam_count {
    offsets = clean_offsets(figures, seam)
    choices = choices.flat_map(earlier => offsets.map(offset => earlier + [straight_seam(offset)]))
  }

  choices.any(list => is_finished(figures, family_size, Seams { list }))
}

// A straight seam that cuts nobody can slide left, with no change to the count, until it meets
// someone or the edge of its strip. So those are the only places to try. Both edges are always
// tried, since two seams that meet there hide the whole frame between them.
fn clean_offsets(figures: [Figure], seam: Int) -> List<Offset> {
  extents = figures.filter(it => seam <= it.frame <= seam + 1).map(extent)
  beside_someone = extents
    .map(((_, right)) => right)
    .filter(column => not extents.any(((left, right)) => left < column < right))
    .filter_map(column => Offset.of(column - strip_start(seam)))
  edges: List<Offset> = [0, strip_width]
  edges + beside_someone
}

fn extent(figure: Figure) -> (Int, Int) {
  var left = figure.silhouette[0].from, right = figure.silhouette[0].to
  for span in figure.silhouette {
    left = min(left, span.from)
    right = max(right, span.to)
  }

  (left, right)
}
