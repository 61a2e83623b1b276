// Tells a sound save from a damaged one, and gets what it can out of the latter.
import json { Json, RawJson }
import ./film { make_film }
import ./progress { Progress, Shelf }
import ./reels { Reel }
import ./seams { Seams }

// An entry's braces nest only two deep. Looking no deeper than this keeps a rescue quick.
const deepest = 8

// It's none if the save is damaged. That can leave it good JSON, with no list of films, a film out
// of the list or two under one name, so the films are counted too.
pub fn read_shelf(text: Str) -> Shelf? {
  shelf = try json.try_decode<Shelf>(text)
  if shelf.films.is_empty() and not text.contains("[]") { return none }
  reels = Set.of(shelf.films.map(it => it.reel))
  if reels.size == text.split_text(`"reel"`).list().size - 1 { shelf } else { none }
}

// Every film that can still be read, and any other that the tab remembers.
pub fn rescue_shelf(text: Str, remembered: Shelf = Shelf {}) -> Shelf {
  readable = readable_films(text, remembered)
  Shelf { films: remembered.films.filter(it => not readable.has(it.reel)) + readable.values() }
}

// The text may not be JSON any more, so this tries whatever lies between a brace and its partner. A
// sound entry's braces pair up, whatever surrounds it.
fn readable_films(text: Str, remembered: Shelf) -> Map<Reel, Progress> {
  var films = Map<Reel, Progress>(), openings = List<Size>()
  for at, byte in text.bytes {
    if byte == '{' { openings.push(at) }
    if openings.size > deepest { _ = openings.remove(0) }
    if byte != '}' { continue }
    start = openings.pop() else continue
    entry = text[start..at + 1]
    found = json.try_decode<Progress>(entry) else salvage(entry, remembered) else continue

    // One of two namesakes has had its number damaged, and its seams won't finish this film.
    if films.has(found.reel) and found.print_of(make_film(found.reel)) is none { continue }
    films[found.reel] = found
  }

  films
}

// An entry whose pictures haven't been read yet.
data Remains is Json {
  reel: Reel,
  pins: List<Bool>,
  seams: Seams,
  set_aside: RawJson? = none,
  pictures: List<RawJson> = [],
}

// A picture that can't be read doesn't cost the film its others, and the tab may remember that one.
fn salvage(entry: Str, remembered: Shelf) -> Progress? {
  remains = try json.try_decode<Remains>(entry)
  known = remembered.progress_in(remains.reel)
  Progress {
    reel: remains.reel,
    pins: remains.pins,
    seams: remains.seams,
    set_aside: if remains.set_aside is some(it) {
      read_seams(it) else known?.set_aside
    } else {
      none
    },
    pictures: (known?.pictures else []) + remains.pictures.filter_map(it => read_seams(it)),
  }
}

fn read_seams(saved: RawJson) -> Seams? { json.try_decode<Seams>(saved.text()) }
