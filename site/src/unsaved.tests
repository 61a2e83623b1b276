import ./film { make_film }
import ./pictures { all_pictures, picture_of }
import ./reels { Reel }
import ./seams { Seams }

const reel = Reel { length: :short, number: 26 }

// One of the film's three pictures, or else straight seams.
type Goal = Int where 0 <= it <= 3

fn after(start: Shelf, cuts: [Seams], film: Film) -> Shelf {
  var shelf = start
  for seams in cuts {
    before = shelf.progress_in(reel)?.seams else Seams.straight(2)
    shelf.keep(Progress { reel, pins: [true, true, true], seams }, before, film)
  }

  shelf
}

test "unsaved pictures go after those that another tab has saved since, whose print is the last" (
  earlier: Goal?,
  mine: [Goal; 2],
  theirs: Goal,
) {
  set_time_limit(5m)
  film = make_film(reel)
  goals = all_pictures(film).values() + [Seams.straight(2)]
  base = if earlier is some(goal) { after(Shelf {}, [goals[goal]], film) } else { Shelf {} }
  latest = after(base, mine.map(goal => goals[goal]), film).films[0]
  stored = after(base, [Seams.straight(2), goals[theirs]], film)
  unsaved = Unsaved { film: Frozen.of(film), base: base.progress_of(reel), latest }

  [joined] = with_unsaved(stored, [unsaved]).films else panic("there's one film")
  order = Set.of([earlier, some(theirs), some(mine[0]), some(mine[1])].filter_map(it => it))
  var want = List<Seams>()
  for goal in order {
    if goal < 3 { want.push(goals[goal]) }
  }

  expect joined.found_in(film).keys() == want.map(it => picture_of(it, film))
  if theirs < 3 and earlier != theirs and not film.is_finished_by(joined.seams) {
    expect joined.print_of(film) == goals[theirs]
  }
}
