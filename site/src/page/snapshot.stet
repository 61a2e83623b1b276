// Reads and writes the save's keys in the browser's storage. A write returns whether it worked.
import json
import ../progress { Shelf }
import ../reading { Stored }
import ../receipts { Receipt }
import ../visits { Visits }

// Moves are saved here.
pub const shelf_key = "shelf"

// This keeps a copy of the last text that was found damaged.
const unread_key = "shelf.unread"

// The rest are notes beside the shelf, and their keys all begin alike.
const notes_prefix = "shelf/"
const visits_key = "shelf/visits"
const receipts_prefix = "shelf/receipts/"

// This stands in for a damaged shelf, for as long as that's the one under `unread_key`.
const mended_key = "shelf/mended"

// What the storage had when a tab last read or wrote it.
pub type Snapshot { pub readonly text: Text?, notes: Map<Text, Text> }

pub fn Snapshot.now() -> Snapshot {
  Snapshot { text: Storage.get(:local, shelf_key), notes: read_notes() }
}

fn read_notes() -> Map<Text, Text> {
  var notes = Map<Text, Text>()
  for key in Storage.keys(:local) {
    if key.starts_with(notes_prefix) and Storage.get(:local, key) is some(note) {
      notes[key] = note
    }
  }

  notes
}

// The copy of damaged text may be large, so it's only fetched if there's a note that depends on it.
pub fn Snapshot.read_stored(self) -> Stored {
  is_mended = @notes.has(mended_key) and Storage.get(:local, unread_key) == @text
  Stored {
    text: @text,
    mended: if is_mended { @notes.get(mended_key) } else { none },
    visits: json.try_decode<Visits>(@notes.get(visits_key) else ""),
    receipts: @notes.keys().filter_map(key => @receipt_under(key)),
  }
}

fn Snapshot.receipt_under(self, key: Str) -> Receipt? {
  if not key.starts_with(receipts_prefix) { return none }
  json.try_decode<Receipt>(try @notes.get(key))
}

pub fn Snapshot.write_visits(edit self, visits: Visits) -> Bool {
  note = json.encode(visits)
  if not Storage.set(:local, visits_key, note) { return false }
  @notes[visits_key] = note
  true
}

pub fn Snapshot.write_shelf(edit self, shelf: Shelf) -> Bool {
  text = json.encode(shelf)
  if not Storage.set(:local, shelf_key, text) { return false }
  @text = text
  true
}

// Leaves just the receipts that `keeps` chooses and the new ones, which come with their names.
// With no room for a receipt, its picture has been saved all the same.
pub fn Snapshot.replace_notes(edit self, receipts: [(Text, Receipt)], keeps: fn(Receipt) -> Bool) {
  for key, _ in @notes {
    is_kept = @receipt_under(key) is some(it) and keeps(it)
    if not is_kept { _ = Storage.set(:local, key, none) }
  }

  for (name, receipt) in receipts {
    _ = Storage.set(:local, receipts_prefix + name, json.encode(receipt))
  }

  @notes = read_notes()
}

// A note that's left from earlier damage mustn't pass for this text's.
pub fn Snapshot.drop_mended_and_copy_text(self) -> Bool {
  Storage.set(:local, mended_key, none) and Storage.set(:local, unread_key, @text)
}

// No snapshot hears of this, so the tab that wrote it reads it back as any other would.
pub fn write_mended(shelf: Shelf) -> Bool { Storage.set(:local, mended_key, json.encode(shelf)) }
