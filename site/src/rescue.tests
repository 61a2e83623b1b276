import ./pictures { all_pictures }
import ./reading { Reading, Stored }
import ./reels { Length }

fn finished(length: Length, number: Int) -> Progress {
  reel = Reel { length, number }
  Progress { reel, pins: List.filled(length.frame_count, true), seams: make_film(reel).solution }
}

fn cut_again(progress: Progress) -> Progress {
  seams = Seams.straight(progress.seams.count())
  Progress { ..progress, seams, set_aside: progress.seams, pictures: [progress.seams] }
}

// The page's own reading of this text, in a new tab that finds no notes beside it.
fn films_in(text: Str) -> List<Progress> { Reading(Stored { text }).shelf.films }

// The numbers are one slip apart, so some of the damage gives one film another's name.
fn three_films() -> List<Progress> {
  [finished(:short, 11), cut_again(finished(:short, 112)), finished(:short, 12)]
}

test "a save that the page wrote is sound, and loses nothing in a rescue" {
  shelf = Shelf { films: three_films()[..each(0..=3)] }
  for text in [json.encode(shelf), json.pretty(json.encode(shelf))] {
    expect read_shelf(text) == shelf and rescue_shelf(text) == shelf
  }
}

test "whatever is dropped from one entry, or put into it, every other film keeps its work" {
  set_time_limit(120s)
  films = three_films()
  text = json.encode(Shelf { films })
  for damaged in films {
    entry = json.encode(damaged)
    start = text.find_bytes(entry) else panic("every film is in the save")
    end = start + entry.size
    for from in start..end {
      for to in [from, from + 1, end] {
        for junk in ["", "{", "}", "[", "]", `"`, `\`, ",", "2", "é"] {
          kept = films_in(text[..from] + junk + text[to..])
          expect films.all(it => it == damaged or Shelf { films: kept }.progress_in(it.reel) == it)
        }
      }
    }
  }
}

// It has been cut again, so its second picture is saved twice, once as the print.
fn with_three_pictures() -> Progress {
  pictures = all_pictures(make_film(Reel { length: :short, number: 26 })).values()
  Progress { ..cut_again(finished(:short, 26)), set_aside: pictures[1], pictures }
}

// Where each of these comes in a save, from its first character to just past its last.
fn places_of(parts: [Text], text: Str) -> List<(Int, Int)> {
  var places = List<(Int, Int)>()
  for part in parts {
    from = places.last()?.1 else 0
    start = from + (text[from..].find_bytes(part) else panic("it's all in the save"))
    places.push((start, start + part.size))
  }

  places
}

test "whatever is dropped from one picture, or put into it, nothing else is lost" {
  set_time_limit(5m)
  saved = with_three_pictures()
  shelf = Shelf { films: [finished(:short, 11), saved, finished(:short, 12)] }
  text = json.encode(shelf)
  damaged = each(0..4)
  cuts = [saved.pictures[1]] + saved.pictures
  (start, end) = places_of(cuts.map(it => json.encode(it)), text)[damaged]
  intact = saved.pictures.filter(it => damaged == 0 or it != cuts[damaged])
  for from in start..end {
    for to in [from, from + 1, end] {
      for junk in ["", "x", "{", "}", "[", "]", `"`, `\`, ",", ":", "2", "é", "}]", "]]}]}"] {
        [before, kept, after] =
          films_in(text[..from] + junk + text[to..]) else panic("a film was lost")
        expect (before, after) == (shelf.films[0], shelf.films[2])
        expect (kept.reel, kept.pins, kept.seams) == (saved.reel, saved.pins, saved.seams)
        expect damaged == 0 or kept.set_aside == saved.set_aside
        expect kept.pictures.filter(it => intact.has(it)) == intact and kept.pictures.size <= 3
      }
    }
  }
}

test "a save that's cut short keeps each film and each picture that was written out in full" {
  films = three_films() + [with_three_pictures()]
  text = json.encode(Shelf { films })
  for size in 0..text.size {
    var want = List<Progress>()
    for film in films {
      start = text.find_bytes(json.encode(film)) else panic("every film is in the save")
      cuts = [film.seams] + [film.set_aside].filter_map(it => it) + film.pictures
      places = places_of(cuts.map(it => json.encode(it)), text[start..])
      written = places.count(((_, end)) => start + end <= size)
      if written == 0 { break }
      set_aside = if written > 1 { film.set_aside } else { none }
      want.push(Progress { ..film, set_aside, pictures: cuts[min(2, written)..written] })
    }

    expect read_shelf(text[..size]) is none and films_in(text[..size]) == want
  }
}

test "films aren't taken for missing when it's the name of their list that's damaged" {
  text = json.encode(Shelf { films: three_films() }).replace("films", "filmz")
  expect read_shelf(text) is none and films_in(text) == three_films()
}

test "a tab's memory fills in only for the films that can't be read" {
  [first, second, third] = three_films() else panic("there are three")
  remembered = Shelf { films: [cut_again(first), second] }
  text = json.encode(first) + json.encode(third)
  expect rescue_shelf(text, remembered: remembered).films == [second, first, third]
}

test "a sound entry is rescued from any text, and makes a sound save" (before: Str, after: Str) {
  film = Progress { reel: Reel { length: :long, number: 1 }, pins: [], seams: Seams.straight(4) }
  rescued = rescue_shelf(before + json.encode(film) + after)
  expect rescued.films == [film] and read_shelf(json.encode(rescued)) == rescued
}

test "JSON with no list of films is damaged too, and is searched quickly however deep it is" {
  deep = `{"a":`.repeat(100_000) + "1" + "}".repeat(100_000)
  for text in ["\{}", `{"films":null}`, "[]", deep] {
    expect read_shelf(text) is none and films_in(text).is_empty()
  }
}

test "a picture that can't be read costs no other, and comes back if the tab remembers it" {
  film = make_film(Reel { length: :short, number: 26 })
  pictures = all_pictures(film).values()
  saved = Progress { ..cut_again(finished(:short, 26)), set_aside: pictures[2], pictures }
  shelf = Shelf { films: [saved, finished(:short, 12)] }
  lost = pictures[each(0..3)]
  junk = each(`{"list":[[999]]}`, `{"list":[]}`, `{"lost":1}`, `"seams"`, "0")
  text = json.encode(shelf).replace(json.encode(lost), junk)
  expect read_shelf(text) is none

  [rescued, other] = rescue_shelf(text).films else panic("both films are rescued")
  expect rescued.found_in(film).values() == pictures.filter(it => it != lost)
  expect (rescued.pins, rescued.seams, other) == (saved.pins, saved.seams, shelf.films[1])

  restored = rescue_shelf(text, remembered: shelf).films[0]
  expect restored.found_in(film).values() == pictures and restored.print_of(film) == pictures[2]
}
