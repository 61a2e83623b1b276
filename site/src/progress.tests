import ./reels { Length }

const reel = Reel { length: :short, number: 1 }

fn begun(number: Int) -> Progress {
  Progress { reel: Reel { ..reel, number }, pins: [true, true, false], seams: Seams.straight(2) }
}

// Saves a move that bent no seam.
fn shelve(edit shelf: Shelf, progress: Progress) {
  shelf.keep(progress, progress.seams, make_film(progress.reel))
}

test "a film resumes where it was left, and another starts from the beginning" {
  shelf = Shelf { films: [begun(1)] }
  expect shelf.resume(reel).stage() == :aligning
    and shelf.resume(reel).layout.pins == [true, true, false]
  expect shelf.resume(Reel { ..reel, number: 2 }).stage() == :watching
}

test "every set of pins is resumed, in a film of any length" {
  for length in Length.all {
    chosen = Reel { length, number: 3 }
    for bits in 0..1 << length.frame_count {
      pins = List.filled_by(length.frame_count, frame => (bits >> frame) & 1 == 1)
      if not pins[chosen.seam_count() / 2] { continue }  // This one is pinned from the start.
      saved = Progress { reel: chosen, pins, seams: Seams.straight(chosen.seam_count()) }
      expect Shelf { films: [saved, begun(4)] }.resume(chosen).layout.pins == pins
    }
  }
}

test "another tab's progress doesn't pin a frame that's still being held over its place" {
  shelf = Shelf { films: [begun(1)] }
  var game = shelf.resume(reel)
  game.lay_out(2, game.film.cameras[2])
  begun(1).play_back(edit game)
  expect game.layout.pins == [true, true, false] and game.layout.loose?.frame == 2
}

test "progress that doesn't fit its film is only used as far as it does" {
  odd = Progress { reel, pins: [true, false, true, true, true], seams: Seams.straight(4) }
  game = Shelf { films: [odd] }.resume(reel)
  expect game.stage() == :cutting and game.seams == Seams.straight(2)
}

test "the shelf keeps each film that was begun once, with the latest last" {
  var shelf = Shelf {}
  for number in 1..=30 { shelve(edit shelf, begun(number)) }
  shelve(edit shelf, begun(1))
  shelve(edit shelf, begun(31))
  numbers = shelf.films.map(it => Int(it.reel.number))
  expect numbers.size == 31 and numbers[0] == 2 and numbers[29..] == [1, 31]
}

test "leafing through new films doesn't push a begun one off the shelf" {
  var shelf = Shelf { films: [begun(1)] }
  for number in 2..50 {
    shelve(edit shelf, Progress { ..begun(number), pins: [false, true, false] })
  }

  expect shelf.films.map(it => Int(it.reel.number)) == [1, 49]
}

test "a finished picture outlasts thirty other films, and a look at one more" {
  finished = Progress { reel, pins: [true, true, true], seams: make_film(reel).solution }
  var shelf = Shelf { films: [finished] }
  for number in 2..=30 { shelve(edit shelf, begun(number)) }
  shelve(edit shelf, Progress { ..begun(31), pins: [false, true, false] })
  expect shelf.resume(reel).stage() == :finished
  shelve(edit shelf, begun(31))
  expect shelf.resume(reel).stage() == :finished
}
