import ./film { make_film }
import ./reels { Reel }

const reel = Reel { length: :short, number: 3 }

test "the save alone gives the true stage after each move, or else gives none" {
  film = make_film(reel)
  var bent = Seams.straight(2), shelf = Shelf {}, before = Seams.straight(2)
  bent.bend(0, 0, 300)
  moves: List<(Bool, Seams, Stage, Bool)> = [
    (false, Seams.straight(2), :aligning, true),
    (true, Seams.straight(2), :cutting, true),
    (true, bent, :cutting, false),
    (true, film.solution, :finished, true),
    (true, bent, :cutting, true),
  ]

  for (is_lined_up, seams, stage, is_plain) in moves {
    shelf.keep(Progress { reel, pins: [true, true, is_lined_up], seams }, before, film)
    before = seams
    expect stage_of(shelf.films[0], film) == stage
    expect saved_stage(shelf.films[0]) == if is_plain { some(stage) } else { none }
  }

  older = Progress { reel, pins: [true, true, true], seams: film.solution }
  expect stage_of(older, film) == :finished and saved_stage(older) is none
}
