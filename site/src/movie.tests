import ./film { make_film }
import ./garden { garden_bounds }
import ./reels { Length, Reel }

fn is_in_shot(actor: Actor, camera: Placement) -> Bool {
  actor.mark.shapes(actor.who, actor.posture).any(shape => shape.corners.any(p => camera.covers(p)))
}

test "each frame is a real moment of the film" {
  for number in 1..=4 {
    film = make_film(Reel { length: :long, number })
    for frame, camera in film.cameras {
      expect camera_at(film, F64(frame)).center.distance_to(camera.center) < 0.001
      seen = actors_at(film, F64(frame)).filter(it => is_in_shot(it, camera))
      staged = film.appearances.filter(it => it.frame == frame)
      expect seen.size == staged.size
      for it in staged {
        expect seen.has(Actor { who: it.who, mark: it.mark, posture: it.pose.posture() })
      }
    }
  }
}

test "the camera never looks past the edge of the garden" {
  for length in Length.all {
    film = make_film(Reel { length, number: 3 })
    bounds = garden_bounds(film.reel)
    for step in -70..=whole(end_of(film) * 100.0) {
      for p in camera_at(film, F64(step) / 100.0).corners() {
        expect bounds.left < p.x < bounds.right and bounds.top < p.y < bounds.bottom
      }
    }
  }
}
