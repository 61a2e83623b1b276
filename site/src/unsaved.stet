// The moves that a tab has made and the browser couldn't save.
import ./film { Film }
import ./progress { Progress, Shelf }

// What those moves have led to in one film, from `base`, which is what was saved of it then.
pub data Unsaved { film: Frozen<Film>, base: Progress, latest: Progress }

// The shelf as the tab would save it now, whatever other tabs have saved in the meantime.
pub fn with_unsaved(stored: Shelf, unsaved: [Unsaved]) -> Shelf {
  claim every other in stored.films {
    not other.is_begun()
      or result.films.has(other)
      or (any it in unsaved { it.latest.reel == other.reel })
  }

  var shelf = stored
  for it in unsaved {
    shelf.put_last(it.on_top_of(stored.progress_in(it.latest.reel)))
  }

  shelf
}

fn Unsaved.on_top_of(self, saved: Progress?) -> Progress {
  theirs = saved else return @latest
  if theirs == @base { return @latest }
  theirs.joined_with(@latest, @base, @film)
}
