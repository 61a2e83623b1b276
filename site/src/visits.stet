// The films that have been opened since the last move was saved. They're kept apart from the shelf,
// so that a tab which only looks has no need to write that.
import json { Json }
import ./progress { Progress, Shelf }
import ./reels { Reel }

// The latest is last. `after` was last on the shelf, which tells whether a move has come since.
pub data Visits { after: Progress?, reels: List<Reel> = [] }

Visits is Json { is_saved = true }

// Those of the saved visits that came after this shelf was written.
pub fn visits_since(shelf: Shelf, saved: Visits?) -> Visits {
  after = copy shelf.films.last()
  if saved is some(visits) and visits.after == after { visits } else { Visits { after } }
}

// A film that was only watched is forgotten as soon as another is opened.
pub fn Visits.add(edit self, reel: Reel, shelf: Shelf) {
  begun = Set.of(shelf.films.filter(it => it.is_begun()).map(it => it.reel))
  @reels.retain(it => it != reel and begun.has(it))
  @reels.push(reel)
}

// Makes a film the latest, and changes nobody's work.
pub fn bring_forward(edit shelf: Shelf, reel: Reel) {
  claim shelf.films.last()?.reel == reel
  claim if (old shelf).progress_in(reel) is some(saved) { shelf.films.last() == saved }
  claim every other in old shelf.films {
    other.reel == reel or not other.is_begun() or shelf.films.has(other)
  }

  shelf.put_last(shelf.progress_of(reel))
}
