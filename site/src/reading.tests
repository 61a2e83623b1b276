import json
import ./film { make_film }
import ./progress { Progress }
import ./seams { Seams }

fn begun(number: Int) -> Progress {
  reel = Reel { length: :short, number }
  Progress { reel, pins: [true, true, true], seams: Seams.straight(2) }
}

fn save_of(numbers: [Int]) -> Text { json.encode(Shelf { films: numbers.map(begun) }) }

fn outcome(stored: Stored) -> (Condition, List<Int>) {
  reading = Reading(stored)
  (reading.condition, reading.shelf.films.map(it => Int(it.reel.number)))
}

test "a note stands in only for text that's damaged, and only if it's sound itself" {
  (sound, damaged, note) = (save_of([1]), save_of([1]) + "x", save_of([1, 2]))
  expect outcome(Stored { text: none, mended: note }) == (:sound, [])
  expect outcome(Stored { text: sound, mended: note }) == (:sound, [1])
  expect outcome(Stored { text: damaged }) == (:damaged, [1])
  expect outcome(Stored { text: damaged, mended: note }) == (:mended, [1, 2])
  expect outcome(Stored { text: damaged, mended: note + "x" }) == (:damaged, [1])
}

test "a receipt puts its picture back in a sound save, and not in one that's damaged or mended" {
  film = make_film(begun(1).reel)
  receipt = Receipt {
    reel: film.reel,
    before: Seams.straight(2),
    cut: film.solution,
    at: Clock.now(),
  }

  sound = Stored { text: save_of([1]), receipts: [receipt] }
  damaged = Stored { ..sound, text: save_of([1]) + "x" }
  found = [sound, damaged, Stored { ..damaged, mended: sound.text }].map(
    it => Reading(it).shelf.films[0].found_in(film).size
  )

  expect found == [1, 0, 0]
}

test "the next tab reads a tab's visits in the same order, until a move has been saved" {
  stored = Stored { text: save_of([1, 2, 3]) }
  var reading = Reading(stored)
  for number in [2, 9, 1] { reading.visit(begun(number).reel) }
  visited = Stored { ..stored, visits: reading.visits }
  expect outcome(visited) == (:sound, [3, 2, 1]) and Reading(visited).shelf == reading.shelf
  expect outcome(Stored { ..visited, text: save_of([1, 3, 2]) }) == (:sound, [1, 3, 2])
}
