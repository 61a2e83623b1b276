// The garden, which keeps still. All of it is painted behind the family, so it never hides anyone.
import random { Rng }
import ./camera { wobble }
import ./geometry { Bounds, Point, mix, point }
import ./landmarks { Landmark }
import ./reels { Reel }
import ./seams { picture_height, strip_width }
import ./shapes { Shape, disc, dome, oval, polygon, slab, stick, taper, whole }

pub const fence_line = 186.0

const flag_colors: List<Literal> = ["#e23b36", "#fbc62f", "#2f8fd0", "#fffaf0", "#f47b2a"]
const flower_colors: List<Literal> = ["#e2483d", "#ffd23f", "#a77be0", "#ff8fb3"]

pub fn picture_bounds(reel: Reel) -> Bounds {
  right = F64((reel.length.frame_count + 1) * strip_width)
  Bounds { left: 0.0, top: 0.0, right, bottom: F64(picture_height) }
}

// There's enough garden around the picture for wherever the camera may stray.
pub fn garden_bounds(reel: Reel) -> Bounds { picture_bounds(reel).grown(110.0) }

// Everything but the sky, from the back to the front.
pub fn garden_of(reel: Reel) -> List<Shape> {
  var rng = random.stream(reel.seed(), 1)
  bounds = garden_bounds(reel)
  var shapes = List<Shape>()
  for x in scatter(edit rng, bounds, 210.0) { shapes.append(cloud(edit rng, x)) }
  for x in scatter(edit rng, bounds, 300.0) { shapes.push(hill(edit rng, "#a9cbb0", x, 100.0)) }
  for x in scatter(edit rng, bounds, 260.0) { shapes.push(hill(edit rng, "#8fbd86", x, 70.0)) }
  shapes.append(landmarks(edit rng, bounds))
  for x in scatter(edit rng, bounds, 46.0) {
    shapes.push(dome("#487f42", point(x, fence_line), 36.0, 36.0 + 12.0 * wobble(edit rng)))
  }

  shapes.append(lawn(edit rng, bounds))
  shapes.append(fence(edit rng, bounds))
  for x in scatter(edit rng, bounds, 120.0) { shapes.append(flowers(edit rng, x)) }
  shapes.append(picnic(edit rng, picture_bounds(reel)))
  shapes
}

// Places from one side of the garden to the other, about `gap` apart.
fn scatter(edit rng: Rng, bounds: Bounds, gap: F64) -> List<F64> {
  var places = List<F64>()
  for i in 0..=whole(bounds.width() / gap) {
    places.push(bounds.left + gap * (F64(i) + 0.2 * wobble(edit rng)))
  }

  places
}

fn cloud(edit rng: Rng, x: F64) -> List<Shape> {
  base = point(x, mix(-20.0, 70.0, rng.float()))
  size = mix(16.0, 28.0, rng.float())
  [
    dome("#fdfaf0", base.moved(-size * 1.1, 0.0), size * 0.8, size * 0.6),
    dome("#fdfaf0", base, size, size * 1.05),
    dome("#fdfaf0", base.moved(size * 1.2, 0.0), size, size * 0.7),
  ]
}

fn hill(edit rng: Rng, color: Literal, x: F64, height: F64) -> Shape {
  dome(color, point(x, fence_line), 270.0, height + 16.0 * wobble(edit rng))
}

// No kind is used twice, or a frame would seem to fit in two places.
fn landmarks(edit rng: Rng, bounds: Bounds) -> List<Shape> {
  var kinds = Landmark.all.list(), shapes = List<Shape>()
  rng.shuffle(edit kinds)
  gap = max(150.0, bounds.width() / F64(kinds.size - 1))
  for i, x in scatter(edit rng, bounds, gap) {
    for shape in kinds[i].shapes(edit rng) {
      shapes.push(shape.transformed(corner => corner.moved(x, fence_line - 2.0)))
    }
  }

  shapes
}

fn lawn(edit rng: Rng, bounds: Bounds) -> List<Shape> {
  var shapes: List<Shape> = [
    slab("#86b957", bounds.left, fence_line - 3.0, bounds.width(), bounds.height()),
  ]
  for stripe in [1.0, 2.0, 3.0, 4.0, 5.0] {
    shapes.push(
      slab(
        "#91c260",
        bounds.left,
        fence_line + 6.0 * stripe * (stripe + 4.0) - 14.0,
        bounds.width(),
        9.0 + 6.0 * stripe,
      )
    )
  }

  for x in scatter(edit rng, bounds, 9.0) {
    spot = point(x, mix(fence_line + 14.0, bounds.bottom, rng.float()))
    shapes.append(if rng.chance(0.3) { daisy(spot) } else { tuft(spot) })
  }

  shapes
}

fn daisy(spot: Point) -> List<Shape> {
  [oval("#fffdf2", spot, 3.0, 2.2), disc("#f5c531", spot, 1.1)]
}

fn tuft(spot: Point) -> List<Shape> {
  [-1.0, 0.0, 1.0].map(
    lean => taper(
      "#6da348",
      spot.moved(lean * 4.5, lean.abs() * 2.0 - 8.0),
      0.0,
      spot.moved(lean * 1.5, 0.0),
      1.1,
    )
  )
}

// The fence has posts at uneven distances, with pickets and bunting between them.
fn fence(edit rng: Rng, bounds: Bounds) -> List<Shape> {
  var shapes =
    [-29.0, -13.0].map(y => slab("#d9d0bb", bounds.left, fence_line + y, bounds.width(), 4.0))
  posts = scatter(edit rng, bounds.grown(120.0), 125.0)
  for i in 1..posts.size {
    (from, to) = (posts[i - 1], posts[i])
    count = whole((to - from) / 13.0)
    for n in 1..count {
      is_missing = rng.chance(0.05)
      if not is_missing {
        shapes.push(picket(mix(from, to, F64(n) / F64(count)), 3.8, 40.0, 1.3 * wobble(edit rng)))
      }
    }

    if rng.chance(0.6) {
      shapes.append(bunting(from, to, rng.below(flag_colors.size)))
    }

    shapes.push(picket(from, 5.0, 56.0, 0.0))
  }

  shapes
}

fn picket(x: F64, reach: F64, height: F64, lean: F64) -> Shape {
  (foot, tip) = (point(x, fence_line), point(x + lean, fence_line - height))
  polygon("#fbf6e8", [
    foot.moved(-reach, 0.0),
    tip.moved(-reach, 5.0),
    tip,
    tip.moved(reach, 5.0),
    foot.moved(reach, 0.0),
  ])
}

fn bunting(from: F64, to: F64, first_color: Int) -> List<Shape> {
  string = List.filled_by(9, i => {
    share = F64(i) / 8.0
    point(mix(from, to, share), fence_line - 50.0 + 56.0 * share * (1.0 - share))
  })

  List.filled_by(8, i => {
    tip = string[i].toward(string[i + 1], 0.5).moved(0.0, 13.0)
    polygon(flag_colors[(first_color + i) % flag_colors.size], [string[i], string[i + 1], tip])
  })
}

fn flowers(edit rng: Rng, x: F64) -> List<Shape> {
  color = flower_colors[rng.below(flower_colors.size)]
  var shapes: List<Shape> = [dome("#56963f", point(x, fence_line + 5.0), 24.0, 17.0)]
  for i in -3..=3 {
    shapes.push(
      disc(
        color,
        point(x + 6.0 * F64(i), fence_line - 9.0 + F64(i * i) * 0.7 + 5.0 * wobble(edit rng)),
        2.8,
      )
    )
  }

  shapes
}

// A blanket with lunch on it, and a few other things that lie about on the grass.
fn picnic(edit rng: Rng, picture: Bounds) -> List<Shape> {
  var spots = List<Point>()
  for x in scatter(edit rng, picture.grown(-200.0), picture.width() / 4.0) {
    spots.push(point(x, mix(290.0, 380.0, rng.float())))
  }

  rng.shuffle(edit spots)
  blanket(spots[0], "#eb9a8c")
    + lunch(spots[0])
    + paddling_pool(spots[1])
    + blanket(spots[2], "#a3c2e0")
    + ball(spots[2].moved(96.0, -24.0))
}

fn blanket(center: Point, color: Literal) -> List<Shape> {
  var shapes = List<Shape>()
  for row in -2..2 {
    for column in -4..4 {
      square = slab(
        if (row + column) % 2 == 0 { color } else { "#fbf0dc" },
        F64(column),
        F64(row),
        1.04,
        1.04,
      )
      shapes.push(
        square.transformed(p => center.moved(p.x * (17.0 + p.y) - p.y * 4.0, p.y * 11.0 + p.x))
      )
    }
  }

  shapes
}

fn lunch(center: Point) -> List<Shape> {
  basket = center.moved(-28.0, -2.0)
  cake = center.moved(24.0, 6.0)
  [
    taper("#b9813f", basket.moved(0.0, -18.0), 17.0, basket, 14.0),
    stick("#8f5d2a", basket.moved(-17.0, -18.0), basket.moved(17.0, -18.0), 2.6),
    oval("#ffffff", cake, 16.0, 5.5),
    slab("#8a4b22", cake.x - 10.0, cake.y - 10.0, 20.0, 10.0),
    oval("#ffd9e2", cake.moved(0.0, -10.0), 10.5, 3.8),
    disc("#d8392f", cake.moved(0.0, -13.0), 2.2),
  ]
}

fn paddling_pool(center: Point) -> List<Shape> {
  [
    oval("#e0a92a", center.moved(0.0, 5.0), 56.0, 19.0),
    oval("#fbd356", center, 56.0, 19.0),
    oval("#79c4e6", center.moved(0.0, 1.0), 48.0, 13.5),
    oval("#b5e2f3", center.moved(-14.0, -1.0), 17.0, 3.0),
  ]
}

fn ball(spot: Point) -> List<Shape> {
  [disc("#fffaf0", spot, 9.0), oval("#e23b36", spot, 6.0, 9.0), oval("#fbc62f", spot, 2.4, 9.0)]
}
