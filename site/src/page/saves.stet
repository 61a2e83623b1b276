// Keeps the shelf in the browser's storage, which every tab shares.
//
// That has no lock, and a tab that's busy goes on seeing it as it was. So writing the shelf may
// undo another tab's move, and only a move does that. Anything else goes in a note beside it.
import json
import storage
import widgets/toasts
import ../film { Film }
import ../progress { Progress, Shelf }
import ../receipts { Receipt, receipts_for, restore_pictures }
import ../reels { Reel }
import ../rescue { read_shelf, rescue_shelf }
import ../seams { Seams }
import ../unsaved { Unsaved, with_unsaved }
import ../visits { Visits, bring_forward, visits_since }

const shelf_key = "shelf"
const unread_key = "shelf.unread"

// The notes' keys all begin alike.
const notes_prefix = "shelf/"
const visits_key = "shelf/visits"
const receipts_prefix = "shelf/receipts/"

// No tab is busy for this long, so by then every tab has seen the picture.
const receipt_life = 1h

// This stands in for a damaged shelf, for as long as that's the one under `unread_key`.
const mended_key = "shelf/mended"

type Condition = sound | damaged | mended

// What the storage held, and the shelf that it comes to.
data Reading {
  text: Text?,
  notes: Map<Text, Text>,
  condition: Condition,
  visits: Visits,
  shelf: Shelf,
}

var reading = read(Shelf {})
var unsaved: List<Unsaved> = []

// The damaged text that the player was last told of, in case there was no room to mend it.
var noticed: Text? = none

// The saved films as this tab last heard of them, with whatever it couldn't save.
pub live shelf = with_unsaved(@reading.shelf, @unsaved)

live other_tabs = storage.watch(shelf_key, on.outside_change: catch_up())

fn read_notes() -> Map<Text, Text> {
  var notes = Map<Text, Text>()
  for key in Storage.keys(:local) {
    if key.starts_with(notes_prefix) and Storage.get(:local, key) is some(note) {
      notes[key] = note
    }
  }

  notes
}

fn read(remembered: Shelf) -> Reading {
  (text, notes) = (Storage.get(:local, shelf_key), read_notes())
  var (stored, condition) = films_in(text, notes, remembered)
  visits = visits_since(stored, json.try_decode<Visits>(notes.get(visits_key) else ""))

  // Receipts answer for what another tab has overwritten. A picture that's damaged just goes.
  if condition == :sound {
    restore_pictures(edit stored, notes.keys().filter_map(key => receipt_in(notes, key)))
  }

  for reel in visits.reels { bring_forward(edit stored, reel) }
  Reading { text, notes, condition, visits, shelf: stored }
}

fn receipt_in(notes: Map<Text, Text>, key: Str) -> Receipt? {
  if key.starts_with(receipts_prefix) { json.try_decode<Receipt>(try notes.get(key)) } else { none }
}

// The saved films, or as many of them as can be read or are remembered from before the damage.
fn films_in(saved: Text?, notes: Map<Text, Text>, remembered: Shelf) -> (Shelf, Condition) {
  text = saved else return (Shelf {}, :sound)
  if read_shelf(text) is some(sound) { return (sound, :sound) }
  if Storage.get(:local, unread_key) == text
      and read_shelf(notes.get(mended_key) else "") is some(mended) {
    return (mended, :mended)
  }

  (rescue_shelf(text, remembered: remembered), :damaged)
}

// A browser doesn't tell a frozen tab what the others have saved.
fn is_behind() -> Bool {
  Storage.get(:local, shelf_key) != @reading.text or read_notes() != @reading.notes
}

// This has what other tabs have saved unheard, and yet brings none of their moves into the game.
pub fn latest_shelf() -> Shelf {
  if is_behind() { with_unsaved(read(@reading.shelf).shelf, @unsaved) } else { @shelf }
}

pub fn catch_up() {
  claim before Storage.set(_, key, _) { key != shelf_key }

  if is_behind() { @reading = read(@reading.shelf) }
  if @reading.condition != :damaged or @noticed == @reading.text { return }
  toasts.show("Some saved work couldn't be read.", kind: :warning, duration: 0s)
  @noticed = @reading.text
  if keep_unread() {
    _ = Storage.set(:local, mended_key, json.encode(@reading.shelf))
  }
}

// A note that's left from earlier damage mustn't pass for this text's.
fn keep_unread() -> Bool {
  Storage.set(:local, mended_key, none) and Storage.set(:local, unread_key, @reading.text)
}

pub fn has_unsaved() -> Bool { not @unsaved.is_empty() }

// Makes a film the latest.
pub fn save_visit(reel: Reel) { report(write_visit(reel)) }

fn write_visit(reel: Reel) -> Bool {
  claim before Storage.set(_, key, _) { key != shelf_key }

  catch_up()
  if @reading.shelf.films.last()?.reel == reel { return true }
  @reading.visits.add(reel, @reading.shelf)
  bring_forward(edit @reading.shelf, reel)
  note = json.encode(@reading.visits)
  if not Storage.set(:local, visits_key, note) { return false }
  @reading.notes[visits_key] = note
  true
}

// Saves a move, which has led to `progress` from the seams `before`, and any that are still
// unsaved.
pub fn save_move(progress: Progress, before: Seams, film: Frozen<Film>) {
  catch_up()
  var moved = @shelf
  moved.keep(progress, before, film)
  latest = moved.films.last() else panic("the film has just been kept")
  @unsaved.retain(it => it.latest.reel != latest.reel and it.latest.is_begun())
  @unsaved.push(Unsaved { film, base: @reading.shelf.progress_of(latest.reel), latest })
  report(write_shelf(moved))
}

// Damaged text is only replaced once it has been copied.
fn write_shelf(take moved: Shelf) -> Bool {
  if @reading.condition == :damaged and not keep_unread() { return false }
  text = json.encode(moved)
  if not Storage.set(:local, shelf_key, text) { return false }
  renew_notes(moved)
  visits = visits_since(moved, none)
  @reading = Reading { text, notes: read_notes(), condition: :sound, visits, shelf: moved }
  @unsaved.clear()
  @noticed = none
  true
}

// The shelf that has just been written has all that the notes said, and only its newest pictures
// still need one. With no room for a receipt, the picture is saved all the same.
fn renew_notes(written: Shelf) {
  now = Clock.now()
  for key, _ in @reading.notes {
    is_fresh = receipt_in(@reading.notes, key) is some(it) and now - it.at < receipt_life
    if not is_fresh or @reading.condition != :sound { _ = Storage.set(:local, key, none) }
  }

  for it in @unsaved {
    reel = it.latest.reel
    for receipt in receipts_for(written.progress_of(reel), @reading.shelf.progress_of(reel), now) {
      _ = Storage.set(:local, receipts_prefix + receipt.name(it.film), json.encode(receipt))
    }
  }
}

fn report(is_saved: Bool) {
  if is_saved { report_failure.stop() } else { report_failure() }
}

// Only a toast that has a button can be taken down again, by stopping this.
action report_failure() {
  skip if running

  message = "Your changes couldn't be saved on this device."
  _ = await toasts.show_with_button(message, "OK", kind: :error, duration: 0s)
}
