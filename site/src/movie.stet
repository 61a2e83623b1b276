// The film in motion. Time is counted in frames, so frame 2 was taken at time 2.0. Between one
// frame and the next, the camera swings along the fence and everybody runs to their next mark.
import math { pi }
import ./camera { Placement, steady_aim }
import ./family { Relative }
import ./film { Film }
import ./geometry { ease }
import ./postures { Pose, Posture, running }
import ./shapes { whole }
import ./staging { Mark }

// The film starts a little before its first frame, and ends a little after its last.
pub const lead_time = 0.7

// People hold their poses for this long on each side of a frame.
const pause = 0.13

// This is far enough from the middle of a frame to be out of it.
const out_of_shot = 420.0

pub data Actor { who: Relative, mark: Mark, posture: Posture }

pub fn end_of(film: Film) -> F64 { F64(film.cameras.size - 1) + lead_time }

pub fn camera_at(film: Film, time: F64) -> Placement {
  before = whole(time.floor())
  last = film.cameras.size - 1
  (from, to) = (film.cameras[before.clamp(0, last)], film.cameras[(before + 1).clamp(0, last)])
  aim = from.toward(to, ease(time - F64(before)))

  // The shake dies away at the instant of each frame.
  shake = (time * pi).sin()
  Placement {
    center: aim.center.moved(9.0 * shake * (time * 19.0).sin(), 11.0 * shake * (time * 27.0).sin()),
    angle: aim.angle + 0.014 * shake * (time * 13.0).sin(),
  }
}

// Everyone, from the back of the lawn to the front.
pub fn actors_at(film: Film, time: F64) -> List<Actor> {
  film.reel.family().map(who => actor_at(film, who, time)).sorted_by(it => whole(it.mark.spot.y))
}

fn actor_at(film: Film, who: Relative, time: F64) -> Actor {
  before = whole(time.floor())
  (from, to) = (posed(film, who, before), posed(film, who, before + 1))
  share = (time - F64(before) - pause) / (1.0 - 2.0 * pause)
  if share <= 0.0 { return from }
  if share >= 1.0 { return to }

  spot = from.mark.spot.toward(to.mark.spot, ease(share))
  stride = running(spot.distance_to(from.mark.spot) / 17.0)
  pose = if share < 0.5 { from.posture } else { to.posture }
  Actor {
    who,
    mark: Mark { spot, is_facing_left: to.mark.spot.x < from.mark.spot.x },
    posture: pose.toward(stride, ease(min(share, 1.0 - share) * 7.0)),
  }
}

// Someone who isn't in a frame waits just out of shot, on the side where they were seen nearest in
// time to it.
fn posed(film: Film, who: Relative, frame: Int) -> Actor {
  nearest = film.appearances.filter(it => it.who == who).min_by(it => (it.frame - frame).abs())
    else panic("every relative appears in some frame")
  if nearest.frame == frame {
    return Actor { who, mark: nearest.mark, posture: nearest.pose.posture() }
  }

  aim = steady_aim(frame.clamp(0, film.cameras.size - 1))
  reach = out_of_shot + 12.0 * F64(Int(who))
  var spot = nearest.mark.spot
  spot.x = if spot.x < aim.x { aim.x - reach } else { aim.x + reach }
  Actor { who, mark: Mark { spot, is_facing_left: false }, posture: Pose.standing.posture() }
}
