import ./pictures { all_pictures }
import ./reels { Length }
import ./seams { Offset }

const reel = Reel { length: :short, number: 1 }

fn begun(number: Int) -> Progress {
  Progress { reel: Reel { ..reel, number }, pins: [true, true, false], seams: Seams.straight(2) }
}

// Saves a move that bent no seam.
fn shelve(edit shelf: Shelf, progress: Progress) {
  shelf.keep(progress, progress.seams, make_film(progress.reel))
}

test "a film resumes where it was left, and another starts from the beginning" {
  shelf = Shelf { films: [begun(1)] }
  expect shelf.resume(reel).stage() == :aligning
    and shelf.resume(reel).layout.pins == [true, true, false]
  expect shelf.resume(Reel { ..reel, number: 2 }).stage() == :watching
}

test "every set of pins is resumed, in a film of any length" {
  for length in Length.all {
    chosen = Reel { length, number: 3 }
    for bits in 0..1 << length.frame_count {
      pins = List.filled_by(length.frame_count, frame => (bits >> frame) & 1 == 1)
      if not pins[chosen.seam_count() / 2] { continue }  // This one is pinned from the start.
      saved = Progress { reel: chosen, pins, seams: Seams.straight(chosen.seam_count()) }
      expect Shelf { films: [saved, begun(4)] }.resume(chosen).layout.pins == pins
    }
  }
}

test "another tab's progress doesn't pin a frame that's still being held over its place" {
  shelf = Shelf { films: [begun(1)] }
  var game = shelf.resume(reel)
  game.lay_out(2, game.film.cameras[2])
  begun(1).play_back(edit game)
  expect game.layout.pins == [true, true, false] and game.layout.loose?.frame == 2
}

test "progress that doesn't fit its film is only used as far as it does" {
  odd = Progress { reel, pins: [true, false, true, true, true], seams: Seams.straight(4) }
  game = Shelf { films: [odd] }.resume(reel)
  expect game.stage() == :cutting and game.seams == Seams.straight(2)
}

test "the shelf keeps each film that was begun once, with the latest last" {
  var shelf = Shelf {}
  for number in 1..=30 { shelve(edit shelf, begun(number)) }
  shelve(edit shelf, begun(1))
  shelve(edit shelf, begun(31))
  numbers = shelf.films.map(it => Int(it.reel.number))
  expect numbers.size == 31 and numbers[0] == 2 and numbers[29..] == [1, 31]
}

test "leafing through new films doesn't push a begun one off the shelf" {
  var shelf = Shelf { films: [begun(1)] }
  for number in 2..50 {
    shelve(edit shelf, Progress { ..begun(number), pins: [false, true, false] })
  }

  expect shelf.films.map(it => Int(it.reel.number)) == [1, 49]
}

test "a finished picture outlasts thirty other films, and a look at one more" {
  finished = Progress { reel, pins: [true, true, true], seams: make_film(reel).solution }
  var shelf = Shelf { films: [finished] }
  for number in 2..=30 { shelve(edit shelf, begun(number)) }
  shelve(edit shelf, Progress { ..begun(31), pins: [false, true, false] })
  expect shelf.resume(reel).stage() == :finished
  shelve(edit shelf, begun(31))
  expect shelf.resume(reel).stage() == :finished
}

const short_26 = Reel { length: :short, number: 26 }

// A tab bends its seams into one of the film's pictures, or else straight. It may not have heard of
// the other's moves. The top knots are up in the sky, so `top` changes the seams and not the
// picture.
type Goal = Int where 0 <= it <= 3
data Move { is_in_second_tab: Bool, has_heard: Bool, goal: Goal, top: Offset }

test "the shelf has each picture that two tabs made, in order, with its last seams" (
  moves: [Move; 8],
) {
  set_time_limit(5m)
  film = make_film(short_26)
  goals = all_pictures(film).values() + [Seams.straight(2)]
  var shelf = Shelf {}, tabs = [Seams.straight(2), Seams.straight(2)], want = List<Seams>()
  for move in moves {
    edit seams = tabs[if move.is_in_second_tab { 1 } else { 0 }]
    if move.has_heard and shelf.films.last() is some(saved) { seams = copy saved.seams }
    var after = goals[move.goal]
    after.list[0][0] = move.top
    shelf.keep(Progress { reel: short_26, pins: [true, true, true], seams: after }, seams, film)
    made: List<Seams> = if after == seams { [] } else { [after] }
    for cut in made + [shelf.films[0].seams] {
      if not film.is_finished_by(cut) { continue }
      match want.find_where(it => frames_of(it, film) == frames_of(cut, film)) {
        some(i) => want[i] = cut
        none => want.push(cut)
      }
    }

    seams = copy shelf.films[0].seams
    expect shelf.films[0].found_in(film).values() == want
  }
}

// The frame that each relative comes from.
fn frames_of(seams: Seams, film: Film) -> List<Int> {
  film.figures.filter(it => it.showing(seams) == :whole).sorted_by(it => it.who).map(it => it.frame)
}

test "an older save's print is the first picture found, whether it's showing or set aside" {
  film = make_film(short_26)
  [first, second, _] = all_pictures(film).values() else panic("it has three pictures")
  finished = Progress { reel: short_26, pins: [true, true, true], seams: second }
  saved = each(finished, Progress { ..finished, seams: Seams.straight(2), set_aside: second })
  expect saved.found_in(film).values() == [second]
  var shelf = Shelf { films: [saved] }
  shelf.keep(Progress { ..finished, seams: first }, saved.seams, film)
  expect shelf.films[0].found_in(film).values() == [second, first]
}

test "a saved picture that doesn't finish its film isn't found, and costs no other" {
  film = make_film(short_26)
  [first, second, _] = all_pictures(film).values() else panic("it has three pictures")
  pictures: List<Seams> = [second, Seams.straight(2), Seams.straight(4), first, second]
  expect Progress { ..begun(26), pictures }.found_in(film).values() == [second, first]
}
