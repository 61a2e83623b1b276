import random { Rng }
import ./film { make_film }
import ./reels { Length, Reel }
import ./seams { knot_count }

fn film_called(code: Str) -> Film { make_film(Reel.parse(code) else panic("no such film")) }

fn count_of(code: Str) -> Int { all_pictures(film_called(code)).size }

test "these films have the pictures that their owner counted" {
  expect ["short-112", "short-3", "short-26", "short-159"].map(it => count_of(it)) == [1, 2, 3, 5]
  expect ["medium-7", "medium-54", "long-389", "long-53"].map(it => count_of(it)) == [1, 6, 2, 10]
}

test "and so do the first hundred of each length" {
  set_time_limit(5m)
  counts = Length.all.map(length => List.filled_by(100, i => count_of("{length.name}-{i + 1}")))
  expect counts.map(it => it.sum()) == [135, 170, 253]
}

const short_197 = Seams {
  list: [
    [140, 140, 140, 210, 200, 190, 220, 170, 140],
    [140, 140, 140, 140, 140, 161, 168, 160, 140],
  ],
}

test "a picture counts even if it leaves no room for error" {
  film = film_called("short-197")
  expect film.is_finished_by(short_197) and all_pictures(film).has(picture_of(short_197, film))
  var slipped = short_197
  slipped.list[1][each(5, 6)] += each(-1, 1)
  expect not film.is_finished_by(slipped)
}

test "a picture keeps its place among the cuts, and takes the seams of its last" {
  film = film_called("short-197")
  var again = short_197
  again.list[0][0] = 7
  cuts = [short_197, Seams.straight(2), film.solution, again, Seams.straight(3)]
  expect pictures_among(cuts, film).values() == [again, film.solution]
}

// Seams are at the edges of their strips now and then, where two can hide someone between them.
fn any_seams(edit rng: Rng) -> Seams {
  var seams = Seams.straight(2)
  for i in 0..2 * knot_count {
    (seam, knot) = (i / knot_count, i % knot_count)
    seams.bend(seam, knot, if rng.chance(0.5) { 560 } else { rng.between(200, 920) })
  }

  seams
}

// This knows nothing of corridors. It draws the seams first, and then stands specks right up
// against them. Each that shows is a relative, and each that's hidden is a double of the first.
test "whatever picture some seams make, the search finds it" (seed: Int) {
  var rng = random.new(seed)
  seams = any_seams(edit rng)
  var figures: List<Figure> = [
    Figure { who: 0, frame: 0, silhouette: [Span { row: 0, from: 0, to: 9 }] },
  ]

  for who in 1..60 {
    (seam, row) = (rng.below(2), rng.below(440))
    from = seams.column_at(seam, row) - rng.below(4)
    span = Span { row, from, to: from + 1 + rng.below(3) }
    speck = Figure { who, frame: seam + rng.below(2), silhouette: [span] }
    match speck.showing(seams) {
      :whole => figures.push(speck)
      :hidden => figures.push(Figure { ..speck, who: 0 })
      :cut => {}
    }
  }

  cuts = search(figures, [], Edges(2))
  expect cuts.any(cut => figures.all(it => it.showing(cut) == it.showing(seams)))
}
