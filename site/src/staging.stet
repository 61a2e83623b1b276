// Proposes a film. It draws a set of seams first, and then stands people on either side of them.
// Nothing here is trusted, since film.stet checks each proposal before it's offered.
import random { Rng }
import ./bodies { body_of }
import ./family { Relative }
import ./geometry { Bounds, Point, mix, point }
import ./postures { Pose, Posture }
import ./reels { Reel }
import ./seams { Offset, Seam, Seams, knot_count, strip_width }
import ./shapes { Shape, bounds_of, whole }

// People's feet stay between these two rows of the lawn.
pub const far_ground = 222.0
pub const near_ground = 426.0

// The proposed seams pass at least this far from everyone, so that a steady hand isn't needed.
const elbow_room = 7.0

// Nobody is caught twice within this distance, or two halves of them could pass for a whole.
const least_wander = 130.0

const extras_in_a_strip = 2
const tries_for_a_spot = 80

// This share of people try to stand where the straight seams that a picture starts with get them
// wrong.
const awkward_share = 0.85

// Every relative is measured in every pose when the page is built.
const body_bounds =
  Relative.all.map(who => Pose.all.map(pose => bounds_of(body_of(who, pose.posture()))))

// Where someone's feet are, and which way they face.
pub data Mark { spot: Point, is_facing_left: Bool }

// One relative in one frame.
pub data Appearance { who: Relative, frame: Int, mark: Mark, pose: Pose }

pub data Proposal { appearances: List<Appearance>, seams: Seams }

// People look smaller toward the fence.
pub fn Mark.scale(self) -> F64 {
  mix(0.84, 1.12, (@spot.y - far_ground) / (near_ground - far_ground))
}

fn Mark.place(self, on_body: Point) -> Point {
  across = if @is_facing_left { -on_body.x } else { on_body.x }
  @spot.moved(across * @scale(), on_body.y * @scale())
}

pub fn Mark.shapes(self, who: Relative, posture: Posture) -> List<Shape> {
  body_of(who, posture).map(shape => shape.transformed(corner => @place(corner)))
}

pub fn Appearance.shapes(self) -> List<Shape> { @mark.shapes(@who, @pose.posture()) }

// A relative who has been given a spot, and the room that they take up there.
data Standing { appearance: Appearance, room: Bounds }

// The proposed seams, and whoever has been stood among them so far.
data Lawn { seams: Seams, standing: List<Standing> = [] }

// Each frame gets one keeper in each of its strips, whom the seams leave visible. Then it gets
// extras, whom they hide. It's none if a keeper found no room.
pub fn propose(edit rng: Rng, reel: Reel) -> Proposal? {
  var seams = List<Seam>()
  for _ in 0..reel.seam_count() { seams.push(winding_seam(edit rng)) }
  var lawn = Lawn { seams: Seams { list: seams } }

  var family = reel.family()
  rng.shuffle(edit family)
  for i, who in family {
    frame = i / 2
    if not lawn.stand(edit rng, who, frame, frame + i % 2, is_kept: true) { return none }
  }

  for _ in 0..extras_in_a_strip {
    for seam in 0..seams.size {
      lawn.add_extra(edit rng, family, seam, seam + 1)
      lawn.add_extra(edit rng, family, seam + 1, seam + 1)
    }
  }

  appearances = lawn.standing.map(it => it.appearance).sorted_by(it => whole(it.mark.spot.y))
  Proposal { appearances, seams: lawn.seams }
}

// A seam that swings from one side of its strip to the other, every two or three knots.
fn winding_seam(edit rng: Rng) -> Seam {
  var offsets = List<Offset>(), is_left = rng.chance(0.5)
  while offsets.size < knot_count {
    reach = rng.between(35, 100)
    offset = if is_left { reach } else { strip_width - reach }
    for _ in 0..rng.between(2, 3) { offsets.push(offset) }
    is_left = not is_left
  }

  offsets.truncate(knot_count)
  offsets
}

// The extra is whoever has appeared least, of those who aren't in this frame yet. Someone is
// always left out, since no frame may be a group portrait already.
fn Lawn.add_extra(edit self, edit rng: Rng, family: [Relative], frame: Int, strip: Int) {
  var absent = family.filter(
    who => not @standing.any(it => it.appearance.who == who and it.appearance.frame == frame)
  )
  if absent.size <= 1 { return }
  rng.shuffle(edit absent)
  who = absent.min_by(candidate => @standing.count(it => it.appearance.who == candidate))
    else return
  _ = @stand(edit rng, who, frame, strip, is_kept: false)
}

// Looks for a free spot in a strip, and returns false if it found none.
fn Lawn.stand(
  edit self,
  edit rng: Rng,
  who: Relative,
  frame: Int,
  strip: Int,
  is_kept: Bool = true,
) -> Bool {
  pose = Pose.all[rng.below(Pose.all.size)]
  is_awkward = rng.chance(awkward_share)
  for attempt in 0..tries_for_a_spot {
    appearance = Appearance { who, frame, mark: any_mark(edit rng, strip), pose }
    room = appearance.room()
    if not @is_free(frame, room) or not @is_new_ground(who, appearance.mark.spot) { continue }
    if not is_clear_of(@seams, frame, room, is_kept) { continue }
    is_choosy = is_awkward and attempt < tries_for_a_spot / 2
    if is_choosy and is_clear_of(Seams.straight(@seams.count()), frame, room, is_kept) { continue }
    @standing.push(Standing { appearance, room })
    return true
  }

  false
}

fn any_mark(edit rng: Rng, strip: Int) -> Mark {
  x = (F64(strip) + mix(0.1, 0.9, rng.float())) * F64(strip_width)
  y = mix(far_ground, near_ground, rng.float())
  Mark { spot: point(x, y), is_facing_left: rng.chance(0.5) }
}

fn Appearance.room(self) -> Bounds {
  body = body_bounds[Int(@who)][Int(@pose)]
  corners = [point(body.left, body.top), point(body.right, body.bottom)]
  Bounds.around(corners.map(corner => @mark.place(corner))).grown(elbow_room)
}

fn Lawn.is_free(self, frame: Int, room: Bounds) -> Bool {
  not @standing.any(it => it.appearance.frame == frame and it.room.overlaps(room))
}

fn Lawn.is_new_ground(self, who: Relative, spot: Point) -> Bool {
  @standing.all(
    it => it.appearance.who != who or it.appearance.mark.spot.distance_to(spot) >= least_wander
  )
}

// Whether the seams leave all of this room visible for a keeper, or none of it for an extra.
fn is_clear_of(seams: Seams, frame: Int, room: Bounds, is_kept: Bool) -> Bool {
  (left, right) = (whole(room.left), whole(room.right))
  for row in whole(room.top)..whole(room.bottom) {
    (from, to) = seams.band(frame, row)
    is_clear = if is_kept { from <= left and right <= to } else { right <= from or to <= left }
    if not is_clear { return false }
  }

  true
}
