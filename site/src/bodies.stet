// Builds a relative out of shapes. They stand at the origin, and face to the right.
import ./family { Relative }
import ./geometry { Point, degree, point }
import ./heads { head_of, skin_of }
import ./postures { Limb, Posture }
import ./shapes { Shape, disc, oval, slab, stick, taper }

data Outfit { top: Literal, legs: Literal, skirt: Literal? = none, has_long_sleeves: Bool = false }

fn outfit_of(who: Relative) -> Outfit {
  match who {
    :grandma => Outfit { top: "#8e5bb5", legs: "#e3c3ae", skirt: "#6d3f96", has_long_sleeves: true }
    :grandpa => Outfit { top: "#d9b06c", legs: "#7b5236", has_long_sleeves: true }
    :mom => Outfit { top: "#fbc62f", legs: skin_of(who), skirt: "#fbc62f" }
    :dad => Outfit { top: "#8ec5f0", legs: "#2b3f6b" }
    :poppy => Outfit { top: "#e23b36", legs: "#ffffff", skirt: "#e23b36" }
    :theo => Outfit { top: "#ffffff", legs: "#2f6fd0" }
    :uncle => Outfit { top: "#f47b2a", legs: "#e9dcb9" }
    :aunt => Outfit { top: "#0f8f8a", legs: "#24303c", has_long_sleeves: true }
    :toddler | :dog => Outfit { top: "#f79ac0", legs: "#f79ac0" }
  }
}

// The shapes are in the order that they're painted.
pub fn body_of(who: Relative, posture: Posture) -> List<Shape> {
  if who == :dog { return dog_body(posture) }

  build = who.build
  stance = max(posture.front_leg.drop(), posture.back_leg.drop())
  hips = point(0.0, -3.0 - build.leg * stance - posture.lift)
  neck = hips.moved(0.0, -build.torso)
  leg(who, hips.moved(-build.girth * 0.45, 0.0), posture.back_leg)
    + leg(who, hips.moved(build.girth * 0.45, 0.0), posture.front_leg)
    + arm(who, neck.moved(1.5 - build.girth, 6.0), posture.back_arm)
    + torso(who, neck, hips)
    + trimmings(who, neck, hips)
    + arm(who, neck.moved(build.girth - 1.5, 6.0), posture.front_arm)
    + head_at(who, neck.moved(0.5, -build.head * 0.8))
}

fn head_at(who: Relative, center: Point) -> List<Shape> {
  size = who.build.head / 10.0
  head_of(who).map(shape => shape.transformed(p => center.moved(p.x * size, p.y * size)))
}

// Where a limb's middle joint and its end are.
fn joints(root: Point, limb: Limb, length: F64) -> (Point, Point) {
  half = point(0.0, length / 2.0)
  middle = root.plus(half.turned(-limb.upper * degree))
  (middle, middle.plus(half.turned(-limb.lower * degree)))
}

fn leg(who: Relative, hip: Point, limb: Limb) -> List<Shape> {
  outfit = outfit_of(who)
  (knee, ankle) = joints(hip, limb, who.build.leg)
  radius = if outfit.skirt is none { who.build.girth * 0.44 } else { 3.2 }
  [
    stick(outfit.legs, hip, knee, radius),
    stick(outfit.legs, knee, ankle.moved(0.0, -radius / 2.0), radius * 0.85),
    stick("#3d2c25", ankle.moved(-1.5, 0.0), ankle.moved(4.5, 0.4), 2.9),
  ]
}

fn arm(who: Relative, shoulder: Point, limb: Limb) -> List<Shape> {
  outfit = outfit_of(who)
  (elbow, hand) = joints(shoulder, limb, who.build.torso * 0.82)
  radius = 1.6 + who.build.girth * 0.16
  [
    stick(
      if outfit.has_long_sleeves { outfit.top } else { skin_of(who) },
      elbow,
      hand,
      radius * 0.85,
    ),
    stick(outfit.top, shoulder, elbow, radius),
    disc(skin_of(who), hand, radius),
  ]
}

fn torso(who: Relative, neck: Point, hips: Point) -> List<Shape> {
  outfit = outfit_of(who)
  girth = who.build.girth
  below = if outfit.skirt is some(skirt) {
    taper(skirt, hips.moved(0.0, -8.0), girth, hips.moved(0.0, who.build.leg * 0.55), girth * 1.6)
  } else {
    oval(outfit.legs, hips, girth * 0.95, 6.0)
  }

  [
    below,
    oval(outfit.top, neck.moved(0.0, 8.0), girth, 8.0),
    taper(outfit.top, neck.moved(0.0, 8.0), girth, hips.moved(0.0, -1.0), girth),
  ]
}

// The beads, ties and stripes that tell one relative from another at a glance.
fn trimmings(who: Relative, neck: Point, hips: Point) -> List<Shape> {
  girth = who.build.girth
  match who {
    :grandma =>
      dots("#ffffff", neck, 1.7, [(-6.0, 5.0), (-3.5, 8.0), (0.0, 9.2), (3.5, 8.0), (6.0, 5.0)])
    :grandpa => [-5.5, 5.5].map(x => stick("#b5352d", neck.moved(x, 3.0), hips.moved(x, -2.0), 1.5))
    :mom => [slab("#ffffff", -girth, hips.y - 11.0, 2.0 * girth, 4.0)]
    :dad => [taper("#c9302c", neck.moved(0.5, 2.0), 1.4, neck.moved(0.5, 24.0), 3.4)]
    :poppy => dots("#ffffff", hips, 1.5, [
      (-3.0, -13.0), (4.0, -8.0), (-4.0, -2.0), (3.0, 3.0), (-7.0, 8.0), (8.0, 9.0),
    ])
    :theo => [7.0, 13.0, 19.0].map(y => slab("#d8453c", -girth, neck.y + y, 2.0 * girth, 2.8))
    :uncle => dots("#fff1c9", neck, 2.8, [
      (-9.0, 14.0), (6.0, 17.0), (-3.0, 24.0), (11.0, 28.0), (-11.0, 32.0), (2.0, 34.0),
    ])
    :aunt => [
      stick("#ffffff", neck.moved(-5.0, 3.5), neck.moved(5.0, 3.5), 2.6),
      stick("#ffffff", neck.moved(3.0, 4.0), neck.moved(5.0, 15.0), 2.0),
    ]
    :toddler => [oval("#ffffff", neck.moved(0.5, 5.5), 5.5, 5.5)]
    :dog => []
  }
}

fn dots(color: Literal, from: Point, radius: F64, places: [(F64, F64)]) -> List<Shape> {
  places.map(((x, y)) => disc(color, from.moved(x, y), radius))
}

// The dog takes the same postures as everyone else, and wags his tail where they'd wave an arm.
fn dog_body(posture: Posture) -> List<Shape> {
  build = Relative.dog.build
  level = -build.leg - 8.0 - posture.lift
  (rump, chest) = (point(-build.torso * 0.4, level), point(build.torso * 0.25, level - 1.0))
  tail = point(0.0, -15.0).turned((posture.front_arm.upper / 4.0 - 50.0) * degree)
  dog_leg("#a8652c", rump.moved(3.0, 5.0), posture.front_leg)
    + dog_leg("#a8652c", chest.moved(-3.0, 6.0), posture.back_leg)
    + dog_leg("#cf8538", rump.moved(-3.0, 5.0), posture.back_leg)
    + dog_leg("#cf8538", chest.moved(4.0, 6.0), posture.front_leg)
    + [
      stick("#8a4b22", rump.moved(-6.0, -4.0), rump.moved(-6.0, -4.0).plus(tail), 2.6),
      stick("#cf8538", rump, chest, build.girth),
      oval("#5c3820", rump.moved(7.0, -4.0), 10.0, 6.2),
      stick("#d8453c", chest.moved(-1.0, -9.0), chest.moved(9.0, -2.0), 2.4),
    ]
    + head_at(:dog, chest.moved(8.0, -14.0))
}

fn dog_leg(color: Literal, root: Point, limb: Limb) -> List<Shape> {
  (knee, paw) = joints(root, limb, Relative.dog.build.leg)
  [stick(color, root, knee, 3.6), stick(color, knee, paw, 3.0)]
}
