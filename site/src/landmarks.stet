// The things behind the fence, which the frames are lined up by. Each stands at the origin.
import random { Rng }
import ./camera { wobble }
import ./geometry { Point, point }
import ./shapes { Shape, disc, dome, oval, polygon, slab, stick, taper }

pub type Landmark =
  | oak
  | apple_tree
  | cherry_tree
  | poplars
  | pine
  | cottage
  | church
  | shed
  | windmill
  | washing
  | greenhouse
  | dovecote

const bark: Literal = "#6b4a32"

pub fn Landmark.shapes(self, edit rng: Rng) -> List<Shape> {
  match self {
    :oak => tree(edit rng, 58.0, "#3f7a3d", "#58964a")
    :apple_tree => tree(edit rng, 44.0, "#4f8f3f", "#6dab4e") + fruit(edit rng, 44.0, "#d8392f")
    :cherry_tree => tree(edit rng, 48.0, "#e595ad", "#f5bccb") + fruit(edit rng, 48.0, "#fff0f3")
    :poplars => poplar(-32.0, 132.0) + poplar(0.0, 168.0) + poplar(33.0, 146.0)
    :pine => pine(22.0, 0.75) + pine(-14.0, 1.0)
    :cottage => cottage()
    :church => church()
    :shed => shed()
    :windmill => windmill(rng.float())
    :washing => washing()
    :greenhouse => greenhouse()
    :dovecote => dovecote()
  }
}

fn crown_of(size: F64) -> Point { point(0.0, -58.0 - size * 0.95) }

fn tree(edit rng: Rng, size: F64, shade: Literal, light: Literal) -> List<Shape> {
  crown = crown_of(size)
  var shapes = [
    taper(bark, crown, size * 0.09, point(0.0, 0.0), size * 0.17),
    stick(bark, point(0.0, -48.0), crown.moved(size * 0.5, 12.0), 3.0),
  ].list()
  for i in 0..9 {
    around = point(size * 0.62, 0.0).turned(F64(i) * 0.7)
    shapes.push(
      disc(shade, crown.moved(around.x, around.y * 0.8), size * (0.44 + 0.06 * wobble(edit rng)))
    )
  }

  for i in 0..5 {
    around = point(size * 0.36, 0.0).turned(F64(i) * 1.26 + rng.float())
    shapes.push(disc(light, crown.moved(around.x - 6.0, around.y * 0.8 - 7.0), size * 0.38))
  }

  shapes
}

fn fruit(edit rng: Rng, size: F64, color: Literal) -> List<Shape> {
  var shapes = List<Shape>()
  for i in 0..14 {
    around = point(size * 0.22 * F64(i + 1).sqrt(), 0.0).turned(F64(i) * 2.4 + rng.float() * 0.4)
    shapes.push(disc(color, crown_of(size).moved(around.x, around.y * 0.85), 3.2))
  }

  shapes
}

fn poplar(x: F64, height: F64) -> List<Shape> {
  [
    slab(bark, x - 2.5, -50.0, 5.0, 50.0),
    oval("#4c8a48", point(x, -16.0 - height / 2.0), 16.0, height / 2.0 - 16.0),
    oval("#6aa556", point(x - 4.0, -22.0 - height / 2.0), 9.0, height / 2.0 - 28.0),
  ]
}

fn pine(x: F64, size: F64) -> List<Shape> {
  tiers = [0.0, 1.0, 2.0, 3.0].map(tier => {
    base = point(x, (-34.0 - 29.0 * tier) * size)
    color: Literal = if tier == 1.0 or tier == 3.0 { "#37745a" } else { "#2c634e" }
    taper(color, base.moved(0.0, -50.0 * size), 0.0, base, (44.0 - 7.5 * tier) * size)
  })

  [slab(bark, x - 4.0, -40.0, 8.0, 40.0)] + tiers
}

fn window(left: F64, top: F64) -> List<Shape> {
  [
    slab("#4d7fa6", left - 5.0, top, 28.0, 20.0),
    slab("#ffffff", left, top, 18.0, 20.0),
    slab("#39505f", left + 2.0, top + 2.0, 6.0, 16.0),
    slab("#39505f", left + 10.0, top + 2.0, 6.0, 16.0),
  ]
}

fn cottage() -> List<Shape> {
  [
    slab("#9b5440", 26.0, -152.0, 14.0, 34.0),
    slab("#f7e8c8", -60.0, -96.0, 120.0, 96.0),
    taper("#c65b3f", point(0.0, -136.0), 46.0, point(0.0, -94.0), 70.0),
    slab("#00000018", -60.0, -94.0, 120.0, 5.0),
    disc("#ffffffaa", point(37.0, -161.0), 5.0),
    disc("#ffffff88", point(47.0, -170.0), 7.0),
  ]
    + window(-46.0, -80.0)
    + window(-9.0, -80.0)
    + window(28.0, -80.0)
}

fn church() -> List<Shape> {
  [
    slab("#cfc6b8", -10.0, -72.0, 66.0, 72.0),
    taper("#6f7488", point(22.0, -94.0), 30.0, point(22.0, -70.0), 38.0),
    slab("#ded6c8", -44.0, -116.0, 38.0, 116.0),
    taper("#5d6278", point(-25.0, -172.0), 0.0, point(-25.0, -114.0), 23.0),
    disc("#5d6278", point(-25.0, -96.0), 10.0),
    disc("#fffaf0", point(-25.0, -96.0), 8.0),
    stick("#33261f", point(-25.0, -96.0), point(-25.0, -102.0), 0.8),
    stick("#33261f", point(-25.0, -96.0), point(-20.5, -95.0), 0.8),
    stick("#5d6278", point(-25.0, -70.0), point(-25.0, -58.0), 4.5),
  ]
}

fn shed() -> List<Shape> {
  boards = [-30.0, -15.0, 0.0, 15.0, 30.0].map(x => slab("#00000020", x, -80.0, 1.5, 80.0))
  [
    polygon("#b5453a", [
      point(-45.0, 0.0), point(-45.0, -80.0), point(0.0, -114.0), point(45.0, -80.0),
      point(45.0, 0.0),
    ]),
  ]
    + boards
    + [
      stick("#fbf3e4", point(-52.0, -76.0), point(0.0, -116.0), 3.2),
      stick("#fbf3e4", point(52.0, -76.0), point(0.0, -116.0), 3.2),
      disc("#fbf3e4", point(0.0, -84.0), 10.0),
      disc("#39505f", point(0.0, -84.0), 7.0),
    ]
}

fn windmill(turn: F64) -> List<Shape> {
  hub = point(0.0, -112.0)
  sail = [point(12.0, 0.0), point(58.0, 0.0), point(58.0, 14.0), point(12.0, 11.0)]
  sails = [0.0, 1.57, 3.14, 4.71].flat_map(angle => [
    polygon("#fffaf0", sail.map(corner => hub.plus(corner.turned(angle + turn)))),
    stick(bark, hub, hub.plus(point(60.0, 0.0).turned(angle + turn)), 1.6),
  ])

  [
    taper("#d9b98a", hub, 15.0, point(0.0, 0.0), 31.0),
    dome("#7d4a3a", hub.moved(0.0, 4.0), 19.0, 22.0),
  ] + sails
}

fn washing() -> List<Shape> {
  [
    stick(bark, point(-62.0, 0.0), point(-62.0, -112.0), 2.2),
    stick(bark, point(62.0, 0.0), point(62.0, -112.0), 2.2),
    stick("#5c5148", point(-62.0, -107.0), point(62.0, -107.0), 0.7),
    polygon("#fffaf0", [
      point(-52.0, -108.0), point(-14.0, -108.0), point(-9.0, -62.0), point(-48.0, -60.0),
    ]),
    taper("#e2704a", point(8.0, -108.0), 11.0, point(10.0, -78.0), 11.0),
    taper("#e2704a", point(8.0, -108.0), 13.0, point(8.0, -98.0), 19.0),
    stick("#3f6fb5", point(37.0, -105.0), point(39.0, -88.0), 3.2),
    stick("#3f6fb5", point(49.0, -105.0), point(51.0, -88.0), 3.2),
  ]
}

fn greenhouse() -> List<Shape> {
  panes = [-50.0, -29.0, -8.0, 13.0, 34.0].flat_map(x => [
    slab("#a5d8d4", x, -76.0, 17.0, 76.0),
    disc("#58964a", point(x + 8.5, -50.0), 7.0),
    disc("#e23b36", point(x + 10.0, -53.0), 2.2),
  ])

  [
    slab("#3f6b66", -54.0, -80.0, 109.0, 80.0),
    taper("#3f6b66", point(0.5, -108.0), 38.0, point(0.5, -79.0), 58.0),
    taper("#cdeae6", point(0.5, -104.0), 36.0, point(0.5, -82.0), 51.0),
  ] + panes
}

fn dovecote() -> List<Shape> {
  [
    slab(bark, -3.0, -90.0, 6.0, 90.0),
    slab("#f2c94c", -21.0, -122.0, 42.0, 36.0),
    slab(bark, -26.0, -88.0, 52.0, 4.0),
    taper("#3f6fb5", point(0.0, -148.0), 0.0, point(0.0, -120.0), 30.0),
    stick("#33261f", point(-9.0, -106.0), point(-9.0, -99.0), 4.5),
    stick("#33261f", point(9.0, -106.0), point(9.0, -99.0), 4.5),
  ]
}
