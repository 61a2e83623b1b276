// Keeps the shelf in the browser's storage, which every tab shares.
import json
import storage
import widgets/toasts
import ../film { Film }
import ../progress { Progress, Shelf }
import ../rescue { read_shelf, rescue_shelf }
import ../seams { Seams }
import ../unsaved { Unsaved, with_unsaved }

const shelf_key = "shelf"

// What the storage held, and as many of its films as could be read or were remembered.
data Reading { text: Text?, shelf: Shelf, is_damaged: Bool = false }

var reading = read(Shelf {})
var unsaved: List<Unsaved> = []

// The damaged text that the player was last told of.
var noticed: Text? = none

// The saved films as this tab last heard of them, with whatever it couldn't save.
pub live shelf = with_unsaved(@reading.shelf, @unsaved)

live other_tabs = storage.watch(shelf_key, on.outside_change: catch_up())

fn read(remembered: Shelf) -> Reading {
  text = Storage.get(:local, shelf_key) else return Reading { text: none, shelf: Shelf {} }
  if read_shelf(text) is some(sound) { return Reading { text, shelf: sound } }
  Reading { text, shelf: rescue_shelf(text, remembered: remembered), is_damaged: true }
}

// A browser doesn't tell a frozen tab what the others have saved.
fn is_behind() -> Bool { Storage.get(:local, shelf_key) != @reading.text }

// This has what other tabs have saved unheard, and yet brings none of their moves into the game.
pub fn latest_shelf() -> Shelf {
  if is_behind() { with_unsaved(read(@reading.shelf).shelf, @unsaved) } else { @shelf }
}

pub fn catch_up() {
  // This may be seeing the storage as it was a moment ago, and would undo another tab's move.
  claim before Storage.set(_, key, _) { key != shelf_key }

  if is_behind() { @reading = read(@reading.shelf) }
  if not @reading.is_damaged or @noticed == @reading.text { return }
  toasts.show("Some saved work couldn't be read.", kind: :warning, duration: 0s)
  @noticed = @reading.text
  if write(@reading.shelf) { @noticed = none }
}

// Saves a move, which has led to `progress` from the seams `before`, and any that are still
// unsaved.
pub fn save_move(progress: Progress, before: Seams, film: Frozen<Film>) {
  catch_up()
  var moved = @shelf
  moved.keep(progress, before, film)
  latest = moved.films.last() else panic("the film has just been kept")
  @unsaved.retain(it => it.latest.reel != latest.reel and it.latest.is_begun())
  @unsaved.push(Unsaved { film, base: @reading.shelf.progress_in(latest.reel), latest })
  if write(moved) {
    @unsaved.clear()
    report_failure.stop()
  } else {
    report_failure()
  }
}

// Damaged text is only replaced once it has been copied.
fn write(take written: Shelf) -> Bool {
  if @reading.is_damaged and not Storage.set(:local, "{shelf_key}.unread", @reading.text) {
    return false
  }

  text = json.encode(written)
  if not Storage.set(:local, shelf_key, text) { return false }
  @reading = Reading { text, shelf: written }
  true
}

// Only a toast that has a button can be taken down again, by stopping this.
action report_failure() {
  skip if running

  message = "Your changes couldn't be saved on this device."
  _ = await toasts.show_with_button(message, "OK", kind: :error, duration: 0s)
}
