import test_tabs { TestColor, css, wait }
import ../garden { garden_of }
import ../geometry { Point }
import ../shapes { Shape }
import ./player { start_aligning, start_cutting }

with test_tabs

// A point is in a convex shape if it isn't to the left of one edge and to the right of another.
fn is_inside(shape: Shape, spot: Point) -> Bool {
  var is_left = false, is_right = false
  for i, from in shape.corners {
    to = shape.corners[(i + 1) % shape.corners.size]
    side = (to.x - from.x) * (spot.y - from.y) - (to.y - from.y) * (spot.x - from.x)
    if side < -0.001 { is_left = true }
    if side > 0.001 { is_right = true }
    if is_left and is_right { return false }
  }

  true
}

// The color that a point should have. It's none in the sky, near an edge, or under a tint.
fn plain_color(shapes: [Shape], spot: Point) -> (Int, Int, Int)? {
  color = try shapes.last_where(shape => is_inside(shape, spot))?.color
  for step in 0..8 {
    near = spot.plus(point(3.5, 0.0).turned(F64(step) * 0.785))
    if shapes.last_where(shape => is_inside(shape, near))?.color != color { return none }
  }

  if color.size != 7 { return none }
  rgb = color[1..].parse_digits(16) else panic("not a hex color")
  (rgb >> 16, (rgb >> 8) & 255, rgb & 255)
}

test "the finished print shows one unbroken garden, and just the six people who were counted" {
  set_time_limit(3m)
  player = start_cutting()
  player.solve()
  wait(2s)

  // These are the frames that the maker's seams take each relative from, in the family's order.
  frame_of = [2, 1, 0, 2, 0, 1]
  kept = player.film.appearances.filter(it => it.frame == frame_of[Int(it.who)])
  shapes = garden_of(player.film.reel) + kept.flat_map(it => it.shapes())
  on_people = player.film.appearances.flat_map(
    it => [22.0, 34.0, 48.0].map(up => it.mark.spot.moved(0.0, -up))
  )
  on_landmarks =
    List.filled_by(74, i => point(10.0 + 15.0 * F64(i), if i % 2 == 0 { 80.0 } else { 115.0 }))
  var compared = 0
  for spot in on_people + on_landmarks {
    (r, g, b) = plain_color(shapes, spot) else continue
    seen = player.color_at(spot)
    expect (seen.r - r).abs() + (seen.g - g).abs() + (seen.b - b).abs() <= 24
    compared += 1
  }

  expect compared >= 40
}

test "a seam through Mom shows her dress up to it, and not past it" {
  set_time_limit(120s)
  player = start_cutting()
  player.pull(0, 5, 116)
  player.pull(0, 6, 116)
  player.point_at(point(50.0, 50.0))
  expect player.color_at(point(391.0, 312.0)).r > 240
    and player.color_at(point(401.0, 312.0)).r < 200
}

test "each frame in the strip has its own picture" {
  set_time_limit(120s)
  player = start_aligning()
  rows = [0, 1, 2].map(frame => {
    canvas = css("[aria-label='{player.thumbnail(frame)}'] canvas")
    List.filled_by(6, i => player.tab.color_at(canvas, 10.0 + 19.0 * F64(i), 25.0))
  })

  expect rows[0] != rows[1] and rows[1] != rows[2] and rows[0] != rows[2]

  // The red shed is at column 185 of the garden, which only the first frame sees.
  shed =
    point(185.0, 125.0).minus(player.film.cameras[0].center).turned(-player.film.cameras[0].angle)
  canvas = css("[aria-label='{player.thumbnail(0)}'] canvas")
  scale = player.tab.bounding_box(canvas).width / 640.0
  color = player.tab.color_at(canvas, (shed.x + 320.0) * scale, (shed.y + 260.0) * scale)
  expect color.r > color.g + 60
}

test "the roll call has each relative's own face" {
  set_time_limit(120s)
  tab = start_cutting().tab
  crowns =
    [1, 4, 5].map(place => tab.color_at(css(".roll li:nth-child({place}) canvas"), 26.0, 20.0))
  expect crowns.map(it => (it.r, it.g, it.b)) == [(233, 230, 234), (51, 38, 31), (201, 99, 31)]
}
