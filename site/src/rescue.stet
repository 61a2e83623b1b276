// Tells a sound save from a damaged one, and gets what it can out of the latter.
import json
import ./film { make_film }
import ./progress { Progress, Shelf }
import ./reels { Reel }
import ./seams { Seams }

// It's none if the save is damaged. That can leave it good JSON, with no list of films, a film out
// of the list or two under one name, so the films are counted too.
pub fn read_shelf(text: Str) -> Shelf? {
  shelf = try json.try_decode<Shelf>(text)
  if shelf.films.is_empty() and not text.contains("[]") { return none }
  reels = Set.of(shelf.films.map(it => it.reel))
  if reels.size == text.split_text(`"reel"`).list().size - 1 { shelf } else { none }
}

// Every film that can still be read, and any other that the tab remembers.
pub fn rescue_shelf(text: Str, remembered: Shelf = Shelf {}) -> Shelf {
  readable = readable_films(text, remembered)
  Shelf { films: remembered.films.filter(it => not readable.has(it.reel)) + readable.values() }
}

// The text may not be JSON any more, and one stray quote or brace upsets all that follows it. So
// this goes by the names of the fields, which the page has always written in the same order.
fn readable_films(text: Str, remembered: Shelf) -> Map<Reel, Progress> {
  var films = Map<Reel, Progress>()
  for piece in text.split_text(`"reel":`).list()[1..] {
    entry = `{"reel":` + piece
    var found = read_entry(entry) else continue

    // The tab may remember a picture that can't be read.
    if not entry.starts_with(json.encode(found))
        and remembered.progress_in(found.reel) is some(known) {
      found.set_aside = found.set_aside else known.set_aside
      found.pictures = known.pictures + found.pictures
    }

    // One of two namesakes has had its number damaged, and its seams won't finish this film.
    if films.has(found.reel) and found.print_of(make_film(found.reel)) is none { continue }
    films[found.reel] = found
  }

  films
}

// An entry has to be sound up to the end of its seams. After that, each picture stands alone.
fn read_entry(entry: Str) -> Progress? {
  (start, some(from_seams)) = entry.cut_text(`"seams":`) else return none
  (seams, some(rest)) = from_seams.cut('}') else return none
  head = try json.try_decode<Progress>(start + `"seams":` + seams + "}}")

  // Any more seams are the next film's, whose name is damaged.
  (print, pictures) = rest.cut_text(`"seams":`).0.cut_text(`"pictures":`)
  Progress { ..head, set_aside: cuts_in(print).first(), pictures: cuts_in(pictures else "") }
}

// A cut has no braces but its own.
fn cuts_in(text: Str) -> List<Seams> {
  text.split('{').list()[1..].filter_map(piece => {
    (fields, some(_)) = piece.cut('}') else return none
    json.try_decode<Seams>(`{` + fields + `}`)
  })
}
