import test_tabs { BrowserTab, TestColor, css, open_blank_tab, wait }
import ../film { Film, make_film }
import ../garden { garden_of }
import ../geometry { Point, point }
import ../reels { Reel }
import ../shapes { bounds_of, whole }
import ./likeness { Collage, difference, moments_of, scattered }

with test_tabs

fn paused_on_first_frame(reel: Reel) -> BrowserTab {
  tab = open_blank_tab()
  tab.set_reduced_motion(true)
  tab.visit("/?film={reel.code()}")
  wait(1s)
  expect tab.is_visible("Play")
  tab
}

// What's thrown on the sheet for a point of the garden. The sheet and its pegs take up 72 units on
// each side of the frame.
fn projected(tab: BrowserTab, film: Film, spot: Point) -> TestColor {
  box = tab.bounding_box(css("#sheet"))
  scale = min(box.width / 784.0, box.height / 664.0)
  away = spot.minus(film.cameras[0].center).turned(-film.cameras[0].angle)
  tab.color_at(css("#picture"), box.width / 2.0 + away.x * scale, box.height / 2.0 + away.y * scale)
}

// The lamp's tint moves a channel by up to a fifth in the middle, and two thirds in the corners.
fn tint_at(film: Film, spot: Point) -> Int {
  whole(50.0 + 0.9 * max(0.0, spot.distance_to(film.cameras[0].center) - 304.0))
}

// Looks at each of the first frame's people, in places where they stand out from the garden.
fn people_shown(tab: BrowserTab, film: Film) -> List<Text> {
  garden = Collage(garden_of(film.reel))
  var names = List<Text>()
  for it in film.appearances.filter(it => it.frame == 0).sorted_by(it => whole(it.mark.spot.x)) {
    (person, box) = (Collage(it.shapes()), bounds_of(it.shapes()))
    var matches = List<Bool>()
    for step in 0..2000 {
      spot = scattered(box, step)
      own = person.plain_color(spot, 2.5) else continue
      behind = garden.plain_color(spot, 0.0) else continue
      if difference(own, behind) <= 2 * tint_at(film, spot) { continue }
      matches.push(difference(projected(tab, film, spot), own) <= tint_at(film, spot))
      if matches.size == 8 { break }
    }

    if not matches.is_empty() and not matches.has(false) { names.push(it.who.title) }
  }

  names
}

test "with less motion asked for, the projector shows the first frame's people, and nobody else" {
  set_time_limit(5m)
  film = make_film(Reel { length: :short, number: 112 })
  tab = paused_on_first_frame(film.reel)
  expect people_shown(tab, film) == ["Poppy", "Mom", "Biscuit"]

  // Anyone else would cover some of these points of the lawn.
  moment = moments_of(film)[0]
  var compared = 0
  for row in 200..430 by 23 {
    for column in row % 12..560 by 12 {
      spot = point(F64(column), F64(row))
      want = moment.plain_color(spot, 2.5) else continue
      expect difference(projected(tab, film, spot), want) <= tint_at(film, spot)
      compared += 1
    }
  }

  expect compared > 250
}

test "a longer film opens on its own first frame's people too" {
  set_time_limit(3m)
  film = make_film(Reel { length: each(:medium, :long), number: 5 })
  staged = film.appearances.filter(it => it.frame == 0).map(it => Text(it.who.title))
  expect people_shown(paused_on_first_frame(film.reel), film).sorted() == staged.sorted()
}
