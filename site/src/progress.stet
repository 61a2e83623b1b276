// What's kept of a game between visits. The film itself is made again from its reel.
import json { Json }
import ./film { make_film }
import ./game { Game }
import ./reels { Reel }
import ./seams { Seams }

pub data Progress { reel: Reel, pins: List<Bool>, seams: Seams }

// One frame is pinned from the start.
fn Progress.is_begun(self) -> Bool { @pins.count(is_pinned => is_pinned) > 1 }

// The films that have been played, with the latest last.
pub data Shelf { films: List<Progress> = [] }

Shelf is Json

// A film that was only watched is forgotten as soon as another is chosen. The rest need no limit,
// since every film there is comes to about 600 KB.
pub fn Shelf.keep(edit self, progress: Progress) {
  claim @films.last() == progress and @films.count(it => it.reel == progress.reel) == 1

  // Saving one film never costs the player their work on another.
  claim every other in old @films {
    other.reel == progress.reel or not other.is_begun() or @films.has(other)
  }

  claim @films == (old @films).filter(it => it.reel != progress.reel and it.is_begun()) + [progress]

  @films.retain(it => it.reel != progress.reel and it.is_begun())
  @films.push(progress)
}

// Saved progress is played back through the game's own moves, so it can't break any of its rules.
pub fn Shelf.resume(self, reel: Reel) -> Game {
  claim result.film.reel == reel
  claim match @films.first_where(it => it.reel == reel) {
    some(saved) if saved.seams.count() == reel.seam_count() => result.seams == saved.seams
    else => result.seams == Seams.straight(reel.seam_count())
  }

  var game = Game(make_film(reel))
  progress = @films.first_where(it => it.reel == reel) else return game
  for frame, camera in copy game.film.cameras {
    if progress.pins.get(frame) != true { continue }
    game.lay_out(frame, camera)
    _ = game.try_to_pin()
  }

  game.set_seams(progress.seams)
  game.set_watching(not game.is_begun())
  game
}
