import ./film { make_film }
import ./reels { Reel }
import ./seams { knot_count }

test "a game goes from watching to a finished picture, one knot at a time" {
  film = make_film(Reel { length: :medium, number: 2 })
  var game = Game(film)
  expect game.stage() == :watching
  game.set_watching(false)
  for frame in [0, 3, 2] {
    expect game.stage() == :aligning
    game.lay_out(frame, film.cameras[frame])
    expect game.try_to_pin()
  }

  expect game.stage() == :cutting
  for seam in 0..3 {
    for knot in 0..knot_count { game.bend(seam, knot, film.solution.knot_column(seam, knot)) }
  }

  expect game.stage() == :finished
  expect film.reel.family().all(who => game.tally(who) == Tally { whole: 1, cut: 0 })
}

test "the right seams don't finish a picture whose frames aren't lined up" {
  var game = Game(make_film(Reel { length: :short, number: 2 }))
  game.set_watching(false)
  game.set_seams(game.film.solution)
  expect game.stage() == :aligning
}
