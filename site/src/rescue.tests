import ./reels { Length }
import ./seams { Seams }

fn finished(length: Length, number: Int) -> Progress {
  reel = Reel { length, number }
  Progress { reel, pins: List.filled(length.frame_count, true), seams: make_film(reel).solution }
}

fn cut_again(progress: Progress) -> Progress {
  Progress { ..progress, seams: Seams.straight(progress.seams.count()), set_aside: progress.seams }
}

// What the page goes by.
fn films_in(text: Str) -> List<Progress> { (read_shelf(text) else rescue_shelf(text)).films }

// The numbers are one slip apart, so some of the damage gives one film another's name.
fn three_films() -> List<Progress> {
  [finished(:short, 11), cut_again(finished(:short, 112)), finished(:short, 12)]
}

test "a save that the page wrote is sound, and loses nothing in a rescue" {
  shelf = Shelf { films: three_films()[..each(0..=3)] }
  for text in [json.encode(shelf), json.pretty(json.encode(shelf))] {
    expect read_shelf(text) == shelf and rescue_shelf(text) == shelf
  }
}

test "whatever is dropped from one entry, or put into it, every other film keeps its work" {
  set_time_limit(120s)
  films = three_films()
  text = json.encode(Shelf { films })
  for damaged in films {
    entry = json.encode(damaged)
    start = text.find_bytes(entry) else panic("every film is in the save")
    end = start + entry.size
    for from in start..end {
      for to in [from, from + 1, end] {
        for junk in ["", "{", "}", "[", "]", `"`, `\`, ",", "2", "é"] {
          kept = films_in(text[..from] + junk + text[to..])
          expect films.all(it => it == damaged or Shelf { films: kept }.progress_in(it.reel) == it)
        }
      }
    }
  }
}

test "a save that's cut short keeps the films that were written out in full" {
  films = three_films()
  text = json.encode(Shelf { films })
  for size in 0..text.size {
    expect read_shelf(text[..size]) is none
    expect films_in(text[..size]) == films.filter(it => text[..size].contains(json.encode(it)))
  }
}

test "films aren't taken for missing when it's the name of their list that's damaged" {
  text = json.encode(Shelf { films: three_films() }).replace("films", "filmz")
  expect read_shelf(text) is none and films_in(text) == three_films()
}

test "a tab's memory fills in only for the films that can't be read" {
  [first, second, third] = three_films() else panic("there are three")
  remembered = Shelf { films: [cut_again(first), second] }
  text = json.encode(first) + json.encode(third)
  expect rescue_shelf(text, remembered: remembered).films == [second, first, third]
}

test "a sound entry is rescued from any text, and makes a sound save" (before: Str, after: Str) {
  film = Progress { reel: Reel { length: :long, number: 1 }, pins: [], seams: Seams.straight(4) }
  rescued = rescue_shelf(before + json.encode(film) + after)
  expect rescued.films == [film] and read_shelf(json.encode(rescued)) == rescued
}

test "JSON with no list of films is damaged too, and is searched quickly however deep it is" {
  deep = `{"a":`.repeat(100_000) + "1" + "}".repeat(100_000)
  for text in ["\{}", `{"films":null}`, "[]", deep] {
    expect read_shelf(text) is none and films_in(text).is_empty()
  }
}
