import ./film { make_film }
import ./garden { picture_bounds }
import ./geometry { Bounds }
import ./pictures { all_pictures }
import ./reels { Length, Reel, last_number }

// This goes by the lines that are painted, whose glow reaches 9 cells.
fn expect_room(stamp: Stamp, game: Game) {
  picture = picture_bounds(stamp.reel)
  lines = Bounds.around(stamp_lines(stamp, game).flat_map(line => line))
  expect (lines.height() + thickness - picture.height() / 16.0).abs() < 0.5
  box = lines.grown(9.0)
  expect Bounds { ..picture, top: 0.88 * picture.bottom }.contains(box)

  people = game.film.figures.filter(it => it.showing(game.seams) != :hidden)
  cells = people.flat_map(it => it.silhouette).map(span => Bounds {
    left: F64(span.from),
    top: F64(span.row),
    right: F64(span.to),
    bottom: F64(span.row + 1),
  })

  expect not cells.any(it => it.overlaps(box))

  // Nothing but a person takes it out of the lower right.
  corner = Bounds { ..box, left: picture.right - 26.0 - box.width(), right: picture.right - 19.0 }

  expect box.right >= picture.right - 25.0 or cells.any(it => it.overlaps(corner))
}

// A picture may be found first or last, and only the number's digits change the box's width.
test "every picture's stamp is a sixteenth as tall as it is, lies along its foot and touches nobody" {
  set_time_limit(15m)
  (length, batch) = (each(Length.short, :medium, :long), each(0..9))
  for number in batch * last_number / 9 + 1..=(batch + 1) * last_number / 9 {
    var game = Game(make_film(Reel { length, number }))
    pictures = all_pictures(game.film)
    for _, seams in pictures {
      game.set_seams(seams)
      for place in [1, pictures.size] {
        expect_room(Stamp { reel: game.film.reel, number: place }, game)
      }
    }
  }
}
