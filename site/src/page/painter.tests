import test_tabs { css, wait }
import ../census { tally }
import ../film { make_film }
import ../garden { garden_of }
import ../geometry { Point }
import ../reels { Reel }
import ../roll_call { caption_of }
import ../seams { Seams }
import ../shapes { bounds_of }
import ./likeness { Collage, counted_frame, difference, moments_of, scattered }
import ./player { Player, resume, start_aligning, start_cutting }
import ./samples { own_cut }

with test_tabs

test "the finished print shows one unbroken garden, and just the six people who were counted" {
  set_time_limit(3m)
  player = start_cutting()
  player.solve()
  wait(2s)

  // These are the frames that the maker's seams take each relative from, in the family's order.
  frame_of = [2, 1, 0, 2, 0, 1]
  kept = player.film.appearances.filter(it => it.frame == frame_of[Int(it.who)])
  collage = Collage(garden_of(player.film.reel) + kept.flat_map(it => it.shapes()))
  on_people = player.film.appearances.flat_map(
    it => [22.0, 34.0, 48.0].map(up => it.mark.spot.moved(0.0, -up))
  )
  on_landmarks =
    List.filled_by(74, i => point(10.0 + 15.0 * F64(i), if i % 2 == 0 { 80.0 } else { 115.0 }))
  var compared = 0
  for spot in on_people + on_landmarks {
    want = collage.plain_color(spot, 3.5) else continue
    seen = player.color_at(spot)
    expect (seen.r - want.r).abs() + (seen.g - want.g).abs() + (seen.b - want.b).abs() <= 24
    compared += 1
  }

  expect compared >= 40
}

// Until the print is developed, each frame has a cast, which moves a channel by up to 28.
const plain_tolerance = 8
const cast_tolerance = 28 + plain_tolerance

// Looks at everyone who was staged, hidden or not, in a few places where they stand out from the
// garden. The canvas has to show what `frame_at` that place caught.
fn compare_people(player: Player, tolerance: Int, frame_at: fn(Point) -> Int?) {
  moments = moments_of(player.film)
  garden = Collage(garden_of(player.film.reel))
  boxes = player.film.appearances.map(it => bounds_of(it.shapes()))
  for i, it in player.film.appearances {
    var looks = 0
    for step in 0..2000 {
      spot = scattered(boxes[i], step)
      frame = frame_at(spot) else continue
      own = moments[it.frame].plain_color(spot, 2.5) else continue
      behind = garden.plain_color(spot, 0.0) else continue
      if difference(own, behind) <= 2 * cast_tolerance { continue }
      want = moments[frame].plain_color(spot, 2.5) else continue
      expect difference(player.color_at(spot), want) <= tolerance
      looks += 1
      if looks == 4 { break }
    }

    expect looks > 0
  }
}

// The window is wide enough for a cell of the longest film to be a whole pixel.
fn enlarged(take player: Player) -> Player {
  player.tab.resize(1960, 1100)
  wait(200ms)
  player
}

test "while cutting, the canvas shows just the parts of people that are counted" {
  set_time_limit(5m)
  reel = Reel { length: each(:short, :medium, :long), number: 5 }
  var seams = Seams.straight(reel.seam_count())
  for seam in 0..reel.seam_count() {
    for knot in 3..=5 {
      seams.bend(seam, knot, 280 * (seam + 1) + [30, 250][seam % 2])
    }
  }

  player = enlarged(resume(reel, seams))
  compare_people(player, cast_tolerance, spot => counted_frame(seams, spot, 5))
  expect player.roll_call() == reel.family()
    .map(who => "{who.title} {caption_of(tally(player.film.figures, Int(who), seams))}")
}

test "a print of any length shows the people whom the player kept, and no others" {
  set_time_limit(5m)
  (reel, seams) = own_cut(each(:short, :medium, :long))
  player = enlarged(resume(reel, seams))
  wait(2s)
  compare_people(player, plain_tolerance, spot => counted_frame(seams, spot, 3))
}

test "the next film is painted with its own people, and not the last one's" {
  set_time_limit(5m)
  tab = enlarged(start_cutting()).tab
  tab.click("New film")
  tab.click("Take the frames")
  reel = Reel.parse(tab.address().replace("/?film=", "")) else panic("the address names no film")
  player = Player { tab, film: make_film(reel) }
  player.pin(0)
  player.pin(2)
  player.point_at(point(50.0, 50.0))
  wait(1s)
  compare_people(player, cast_tolerance, spot => counted_frame(Seams.straight(2), spot, 5))
}

test "a long film can be played to the end, and each frame that's pinned shows its own people" {
  set_time_limit(5m)
  player = enlarged(start_aligning(reel: Reel { length: :long, number: 5 }))
  for frame in [4, 0, 3] { player.pin(frame) }
  wait(1s)

  // A later frame lies on top of an earlier one.
  compare_people(player, cast_tolerance, spot => {
    tops = [-5.0, 5.0].map(
      aside => [0, 2, 3, 4].last_where(
        frame => player.film.cameras[frame].covers(spot.moved(aside, 0.0))
      )
    )
    if tops[0] == tops[1] { tops[0] } else { none }
  })

  player.pin(1)
  player.solve()
  expect player.heading() == "Everyone, just once."
}

test "a seam through Mom shows her dress up to it, and not past it" {
  set_time_limit(120s)
  player = start_cutting()
  player.pull(0, 5, 116)
  player.pull(0, 6, 116)
  player.point_at(point(50.0, 50.0))
  expect player.color_at(point(391.0, 312.0)).r > 240
    and player.color_at(point(401.0, 312.0)).r < 200
}

test "each frame in the strip has its own picture" {
  set_time_limit(120s)
  player = start_aligning()
  rows = [0, 1, 2].map(frame => {
    canvas = css("[aria-label='{player.thumbnail(frame)}'] canvas")
    List.filled_by(6, i => player.tab.color_at(canvas, 10.0 + 19.0 * F64(i), 25.0))
  })

  expect rows[0] != rows[1] and rows[1] != rows[2] and rows[0] != rows[2]

  // The red shed is at column 185 of the garden, which only the first frame sees.
  shed =
    point(185.0, 125.0).minus(player.film.cameras[0].center).turned(-player.film.cameras[0].angle)
  canvas = css("[aria-label='{player.thumbnail(0)}'] canvas")
  scale = player.tab.bounding_box(canvas).width / 640.0
  color = player.tab.color_at(canvas, (shed.x + 320.0) * scale, (shed.y + 260.0) * scale)
  expect color.r > color.g + 60
}

test "the roll call has each relative's own face" {
  set_time_limit(120s)
  tab = start_cutting().tab
  crowns =
    [1, 4, 5].map(place => tab.color_at(css(".roll li:nth-child({place}) canvas"), 26.0, 20.0))
  expect crowns.map(it => (it.r, it.g, it.b)) == [(233, 230, 234), (51, 38, 31), (201, 99, 31)]
}
