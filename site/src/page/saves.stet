// Keeps the shelf in the browser's storage, which every tab shares.
//
// That has no lock, and a tab that's busy goes on seeing it as it was. So writing the shelf may
// undo another tab's move, and only a move does that. Anything else goes in a note beside it.
// reading.stet tells what becomes of a save that's damaged.
import storage
import ../film { Film }
import ../progress { Progress, Shelf }
import ../reading { Reading }
import ../receipts { Receipt, receipts_for }
import ../reels { Reel }
import ../seams { Seams }
import ../unsaved { Unsaved, with_unsaved }
import ./notices
import ./snapshot { Snapshot, shelf_key, write_mended }

// What the storage had, what this tab made of that, and the moves that it couldn't add.
var seen = Snapshot.now()
var reading = Reading(@seen.read_stored())
var unsaved: List<Unsaved> = []

// The damaged text that the player was last told of, in case there was no room to mend it.
var noticed: Text? = none

// The saved films as this tab last heard of them, with whatever it couldn't save.
pub live shelf = with_unsaved(@reading.shelf, @unsaved)

live other_tabs = storage.watch(shelf_key, on.outside_change: reread_and_mend())

fn reading_of(latest: Snapshot) -> Reading {
  Reading(latest.read_stored(), remembered: @reading.shelf)
}

// This has what other tabs have saved unheard, and yet brings none of their moves into the game.
pub fn latest_shelf() -> Shelf {
  latest = Snapshot.now()
  if latest == @seen { @shelf } else { with_unsaved(reading_of(latest).shelf, @unsaved) }
}

// Hears of what other tabs have saved. If that's damaged, the player is told and it's mended.
pub fn reread_and_mend() {
  claim before Storage.set(_, key, _) { key != shelf_key }

  reread()
  if @reading.condition.needs_copying and @noticed != @seen.text { warn_and_mend() }
}

// A browser doesn't tell a frozen tab what the others have saved, so this always looks.
fn reread() {
  latest = Snapshot.now()
  if latest == @seen { return }
  @reading = reading_of(latest)
  @seen = latest
}

fn warn_and_mend() {
  notices.warn_of_damage()
  @noticed = @seen.text
  if @seen.drop_mended_and_copy_text() { _ = write_mended(@reading.shelf) }
}

// Makes a film the latest. A note can't do that while there are unsaved moves, since their films go
// after all that's stored. So then it's a move that bends nothing, which tries to save those too.
pub fn save_visit(progress: Progress, film: Frozen<Film>) {
  if @unsaved.is_empty() {
    notices.report_save(write_visit(progress.reel))
  } else {
    save_move(progress, progress.seams, film)
  }
}

fn write_visit(reel: Reel) -> Bool {
  claim before Storage.set(_, key, _) { key != shelf_key }

  reread_and_mend()
  if @reading.shelf.films.last()?.reel == reel { return true }
  @reading.visit(reel)
  @seen.write_visits(@reading.visits)
}

// Saves a move, which has led to `progress` from the seams `before`, and any that are still
// unsaved.
pub fn save_move(progress: Progress, before: Seams, film: Frozen<Film>) {
  reread_and_mend()
  var moved = @shelf
  moved.keep(progress, before, film)
  latest = moved.films.last() else panic("the film has just been kept")
  @unsaved.retain(it => it.latest.reel != latest.reel and it.latest.is_begun())
  @unsaved.push(Unsaved { film, base: @reading.shelf.progress_of(latest.reel), latest })
  notices.report_save(write_moves(moved))
}

fn write_moves(take moved: Shelf) -> Bool {
  condition = copy @reading.condition
  if condition.needs_copying and not @seen.drop_mended_and_copy_text() { return false }
  if not @seen.write_shelf(moved) { return false }

  // The shelf now has all that the notes said, and only its newest pictures still need one.
  now = Clock.now()
  @seen.replace_notes(new_receipts(moved, now), it => condition.uses_receipts and it.is_fresh(now))
  @reading = Reading.of_written(moved)
  @unsaved.clear()
  @noticed = none
  true
}

fn new_receipts(written: Shelf, now: Moment) -> List<(Text, Receipt)> {
  @unsaved.flat_map(it => {
    reel = it.latest.reel
    receipts = receipts_for(written.progress_of(reel), @reading.shelf.progress_of(reel), now)
    receipts.map(receipt => (receipt.name(it.film), receipt))
  })
}
