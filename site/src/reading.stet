// What a tab makes of all that the browser has stored.
import ./progress { Shelf }
import ./receipts { Receipt, restore_pictures }
import ./reels { Reel }
import ./rescue { read_shelf, rescue_shelf }
import ./visits { Visits, bring_forward, visits_since }

// The text that moves are saved in, and those of the notes beside it that can be read. `mended` is
// the note that stands in for this very text, if there is one.
pub data Stored {
  text: Text?,
  mended: Text? = none,
  visits: Visits? = none,
  receipts: List<Receipt> = [],
}

// A damaged save takes this course.
//
// 1. It's `damaged` when a tab finds that the text can't be read. The tab rescues what it can, says
//    so once, copies the text, and leaves what it has rescued in a note.
// 2. It's then `mended`. The text is still there, but every tab goes by that note, and says
//    nothing.
// 3. The next move replaces the text, and it's `sound` again.
//
// With no room for the copy or the note it stays `damaged`, and the move has to copy it first.
//
// Receipts are for what another tab has overwritten, so they aren't used on the way, and that move
// throws them out. Damage that leaves the text readable passes for `sound`. A picture that it
// spoils then comes back as a new one, if its receipt is still there.
pub table Condition | needs_copying: Bool | uses_receipts: Bool {
  sound             | false               | true
  damaged           | true                | false
  mended            | false               | false
}

// `shelf` has the receipts and the visits worked into it.
pub type Reading {
  pub readonly condition: Condition,
  pub readonly visits: Visits,
  pub readonly shelf: Shelf,
}

// `remembered` is what the tab had before, which fills in for what damage has taken.
pub fn Reading.new(stored: Stored, remembered: Shelf = Shelf {}) -> Reading {
  var (shelf, condition) = shelf_and_condition(stored, remembered)
  visits = visits_since(shelf, stored.visits)
  if condition.uses_receipts { restore_pictures(edit shelf, stored.receipts) }
  for reel in visits.reels { bring_forward(edit shelf, reel) }
  Reading { condition, visits, shelf }
}

fn shelf_and_condition(stored: Stored, remembered: Shelf) -> (Shelf, Condition) {
  text = stored.text else return (Shelf {}, :sound)
  if read_shelf(text) is some(sound) { return (sound, :sound) }
  if read_shelf(stored.mended else "") is some(mended) { return (mended, :mended) }
  (rescue_shelf(text, remembered: remembered), :damaged)
}

// A shelf that has just been written has all that the notes said, so it needn't be read back.
pub fn Reading.of_written(take shelf: Shelf) -> Reading {
  Reading { condition: :sound, visits: visits_since(shelf, none), shelf }
}

// Makes a film the latest.
pub fn Reading.visit(edit self, reel: Reel) {
  @visits.add(reel, @shelf)
  bring_forward(edit @shelf, reel)
}
