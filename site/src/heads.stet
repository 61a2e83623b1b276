// Faces, hair and hats. A head is drawn about the origin with a radius of 10, looking to the right.
import ./family { Relative }
import ./geometry { point }
import ./shapes { Shape, disc, dome, oval, polygon, slab, stick }

const ink: Literal = "#33261f"
const silver: Literal = "#e9e6ea"
const chestnut: Literal = "#7a3b22"
const ginger: Literal = "#c9631f"

pub table skin_of(who: Relative) -> Literal {
  :dad or :uncle    => "#b97a50"
  :theo or :toddler => "#d9a074"
  else              => "#f4c9a4"
}

pub fn head_of(who: Relative) -> List<Shape> {
  if who == :dog { return dog_head() }
  behind_face(who) + face(skin_of(who)) + over_face(who)
}

fn face(skin: Literal) -> List<Shape> {
  [
    disc(skin, point(0.0, 0.0), 10.0),
    disc("#e8705a55", point(-4.6, 3.6), 2.1),
    disc("#e8705a55", point(6.6, 3.6), 2.1),
    oval(ink, point(-2.4, 0.0), 1.05, 1.35),
    oval(ink, point(4.8, 0.0), 1.05, 1.35),
    dome("#9c3230", point(1.2, 4.4), 2.9, -2.7),
  ]
}

fn behind_face(who: Relative) -> List<Shape> {
  match who {
    :grandma => [disc(silver, point(-1.0, -13.0), 5.2), oval(silver, point(-0.5, -2.0), 11.8, 10.0)]
    :grandpa => [disc(silver, point(-9.0, -1.5), 3.4), disc(silver, point(9.0, -1.5), 2.8)]
    :mom => [
      stick(chestnut, point(-7.5, -2.0), point(-8.5, 8.0), 4.4),
      stick(chestnut, point(7.5, -2.0), point(8.0, 8.0), 4.0),
    ]
    :poppy => [
      stick(ginger, point(-10.0, -4.0), point(-14.5, 3.0), 3.2),
      stick(ginger, point(10.0, -4.0), point(14.5, 3.0), 3.2),
    ]
    :aunt => [
      oval("#f2d16b", point(-0.5, -10.5), 9.5, 12.5),
      oval("#f2d16b", point(0.0, -1.0), 12.0, 9.0),
    ]
    else => []
  }
}

fn over_face(who: Relative) -> List<Shape> {
  match who {
    :grandma => [fringe(silver)] + spectacles("#6b4a7a", lens: "#fbeee0")
    :grandpa => [
      dome("#6e6a5e", point(0.0, -4.5), 11.0, 8.0),
      stick("#56524a", point(-2.0, -4.8), point(13.5, -4.4), 1.5),
      dome(silver, point(1.2, 5.2), 5.4, 3.2),
    ]
    :mom => [
      fringe(chestnut),
      dome("#f3dfae", point(0.0, -7.0), 9.0, 9.0),
      slab("#d8453c", -8.6, -10.4, 17.2, 2.6),
      oval("#f3dfae", point(0.0, -6.4), 17.5, 2.6),
    ]
    :dad => [
      fringe(ink),
      oval(ink, point(3.0, -9.0), 7.5, 3.4),
      stick(ink, point(-1.6, 3.6), point(4.0, 3.6), 1.0),
    ]
    :poppy => [
      fringe(ginger),
      disc("#ffffff", point(-10.0, -4.5), 2.0),
      disc("#ffffff", point(10.0, -4.5), 2.0),
    ]
    :theo => [
      dome("#2f6fd0", point(0.0, -4.0), 10.4, 8.0),
      stick("#f7d046", point(-15.0, -3.6), point(-5.0, -4.2), 1.4),
    ]
    :uncle => [
      dome(ink, point(0.3, 3.0), 10.2, -11.0),
      dome("#ffffff", point(1.2, 5.0), 3.2, -2.4),
      disc(ink, point(-9.0, 0.5), 2.4),
      disc(ink, point(9.2, 0.5), 2.0),
    ]
    :aunt => [fringe("#f2d16b"), stick("#0f8f8a", point(-7.5, -9.5), point(7.0, -9.5), 1.4)]
      + spectacles("#d8453c", lens: ink)
    :toddler => [
      disc(chestnut, point(0.0, -10.5), 2.8),
      disc(chestnut, point(3.2, -9.6), 2.2),
      disc(chestnut, point(-3.0, -9.4), 2.2),
    ]
    :dog => []
  }
}

fn fringe(color: Literal) -> Shape { dome(color, point(0.0, -3.8), 10.0, 7.2) }

fn spectacles(rim: Literal, lens: Literal = "") -> List<Shape> {
  eyes = [point(-2.4, 0.0), point(4.8, 0.0)]
  eyes.flat_map(eye => [disc(rim, eye, 3.6), disc(lens, eye, 2.7), disc(ink, eye, 1.1)])
}

fn dog_head() -> List<Shape> {
  [
    stick("#e86a7a", point(8.0, 6.0), point(8.5, 10.0), 2.0),
    disc("#cf8538", point(0.0, 0.0), 10.0),
    stick("#fbf3e4", point(3.0, 3.0), point(11.0, 3.0), 4.8),
    disc("#fbf3e4", point(2.8, -2.6), 3.0),
    disc(ink, point(3.2, -2.4), 1.5),
    oval(ink, point(14.4, 0.8), 2.4, 2.0),
    stick("#5c3820", point(-5.0, -6.0), point(-8.0, 4.0), 4.2),
  ]
}
