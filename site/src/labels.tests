import random
import ./film { make_film }
import ./garden { picture_bounds }
import ./reels { Length, Reel }

// Each relative's label is about this wide in Chromium.
const widths = [87.0, 84.0, 62.0, 57.0, 71.0, 75.0, 63.0, 93.0, 91.0, 83.0]

// Cutting never starts at a smaller scale than the first of these, or in a lower sheet than the
// second has.
fn tightest_views(reel: Reel) -> List<(Zoom, Screen)> {
  picture = picture_bounds(reel)
  center = picture.center()
  [
    (
      Zoom { center, scale: 0.42 },
      Screen { width: 0.42 * (picture.width() + 240.0), height: 286.0 },
    ),
    (Zoom { center, scale: 0.512 }, Screen { width: 320.0, height: 256.0 }),
  ]
}

fn is_due_a_label(game: Game, i: Int, zoom: Zoom, screen: Screen) -> Bool {
  figure = game.film.figures[i]
  is_in_trouble = match figure.showing(game.seams) {
    :whole => game.tally(game.film.appearances[i].who).whole > 1
    :cut => true
    :hidden => false
  }

  is_in_trouble and figure.silhouette.any(span => {
    (left, right) = game.seams.band(figure.frame, span.row)
    List.filled_by(span.to - span.from, step => span.from + step).any(column => {
      at = zoom.to_screen(point(F64(column), F64(span.row)), screen)
      left <= column < right and 0.0 <= at.x <= screen.width - zoom.scale
    })
  })
}

test "there's room for every label, in the tightest views and however the seams are bent" {
  set_time_limit(5m)
  var game = Game(make_film(Reel { length: each(:short, :medium, :long), number: each(1..=12) }))
  var rng = random.new(game.film.reel.seed())
  for _ in 0..8 {
    for (zoom, screen) in tightest_views(game.film.reel) {
      buttons = Bounds { ..screen.bounds(), left: screen.width - 120.0, top: screen.height - 48.0 }
      labels = labels_for(game, zoom, screen, buttons, who => widths[Int(who)])
      figures = List.filled_by(game.film.figures.size, i => i)
      expect labels.map(it => it.remark.figure)
        == figures.filter(i => is_due_a_label(game, i, zoom, screen))
    }

    for seam in 0..game.seams.count() {
      for knot in 0..9 { game.bend(seam, knot, 280 * (seam + 1) + rng.below(281)) }
    }
  }
}
