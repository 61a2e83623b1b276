// What's kept of a game between visits. The film itself is made again from its reel.
import json { Json }
import ./film { Film, make_film }
import ./game { Game }
import ./layout { Layout }
import ./pictures {
  Picture, Pictures, are_pictures_of, as_print, finishes, is_among, makes, one_cut_of_each,
  picture_of, pictures_among, keeps_places, order_of, later_cuts_move_no_picture,
}
import ./reels { Reel }
import ./seams { Seam, Seams, knot_count }

// `set_aside` has the last finished picture, for as long as `seams` aren't one themselves.
// `pictures` has a cut of each picture that was found, in order. Older saves have only the print.
pub data Progress {
  reel: Reel,
  pins: List<Bool>,
  seams: Seams,
  set_aside: Seams? = none,
  pictures: List<Seams> = [],
}

Progress is Json

// One frame is pinned from the start.
pub fn Progress.is_begun(self) -> Bool { @pins.count(is_pinned => is_pinned) > 1 }

// The print, which is the last picture of the film that was finished.
pub fn Progress.print_of(self, film: Film) -> Seams? {
  claim if result is some(print) { finishes(print, film) }
  claim if finishes(@seams, film) { result == @seams }

  as_print(@seams, film) else as_print(try @set_aside, film)
}

// A saved picture that doesn't finish the film counts for nothing, and costs no other.
pub spec fn Progress.has_found(self, picture: Picture, film: Film) -> Bool {
  is_among(picture, @pictures, film)
    or (@print_of(film) is some(print) and makes(print, picture, film))
}

pub spec fn Progress.order_found(self, film: Film) -> [Picture] {
  order_of(@pictures + listed(@print_of(film)), film)
}

pub fn Progress.found_in(self, film: Film) -> Pictures {
  claim result.keys() == @order_found(film)
  claim are_pictures_of(result, film)
  claim every _, cut in result { @pictures.has(cut) or @print_of(film) == cut }
  claim every picture: Picture { result.has(picture) == @has_found(picture, film) }
  claim if @print_of(film) is some(print) { result.get(picture_of(print, film)) == print }

  pictures_among(@cuts(film), film)
}

// Every saved cut that may make a picture. The print is last, so its picture goes by its seams.
fn Progress.cuts(self, film: Film) -> List<Seams> {
  claim every picture: Picture { is_among(picture, result, film) == @has_found(picture, film) }

  @pictures + listed(@print_of(film))
}

fn listed(print: Seams?) -> List<Seams> {
  if print is some(seams) { [seams] } else { [] }
}

// The films that have been played, with the latest last.
pub data Shelf { films: List<Progress> = [] }

Shelf is Json { is_saved = true }

pub fn Shelf.progress_in(self, reel: Reel) -> Progress? {
  claim (result is none) == (every it in @films { it.reel != reel })
  claim if result is some(found) { found.reel == reel and @films.has(found) }

  @films.first_where(it => it.reel == reel)
}

// A film that has never been saved is as it starts.
pub fn Shelf.progress_of(self, reel: Reel) -> Progress {
  @progress_in(reel) else Progress {
    reel,
    pins: Layout(reel.length.frame_count).pins,
    seams: Seams.straight(reel.seam_count()),
  }
}

spec fn has_pins_of_both(kept: Progress, saved: Progress, progress: Progress) -> Bool {
  kept.pins.size == progress.pins.size
    and (every frame, is_pinned in progress.pins {
      kept.pins[frame] == (is_pinned or saved.pins.get(frame) == true)
    })
}

// The knots that were bent from `before` are as `after` has them, and the rest as `other` has.
spec fn has_bends_of_both(kept: Seams, other: Seams, before: Seams, after: Seams) -> Bool {
  if other.count() != after.count() { return kept == after }
  kept.count() == after.count()
    and (every seam in 0..after.count() {
      every knot, offset in after.list[seam] {
        (offset != before.list[seam][knot] and kept.list[seam][knot] == offset)
          or (offset == before.list[seam][knot] and kept.list[seam][knot] == other.list[seam][knot])
      }
    })
}

spec fn has_pictures_of_both(
  kept: Progress,
  saved: Progress,
  before: Seams,
  after: Seams,
  film: Film,
) -> Bool {
  every picture: Picture {
    kept.has_found(picture, film)
      == (saved.has_found(picture, film)
        or (after != before and makes(after, picture, film))
        or makes(kept.seams, picture, film))
  }
}

// Saves a move, which has led to `progress` in `film` from the seams `before`.
//
// A film that was only watched is forgotten as soon as another is chosen. The rest need no limit,
// since every film there is comes to under 2 MB, pictures and all.
pub fn Shelf.keep(edit self, progress: Progress, before: Seams, film: Film) {
  require before.count() == progress.seams.count()
  claim @films.last()?.reel == progress.reel and @films.count(it => it.reel == progress.reel) == 1

  // The move is kept, and so is whatever another tab has saved in the meantime.
  spec saved = (old self).progress_in(progress.reel) else progress
  claim @films.last() is some(kept) and has_pins_of_both(kept, saved, progress)
  claim @films.last() is some(kept)
    and has_bends_of_both(kept.seams, saved.seams, before, progress.seams)

  // The print changes only when a picture is finished, on the shelf or by this move alone. So a
  // film that was once finished is never left without one.
  claim @films.last() is some(kept)
    and kept.print_of(film)
      == if finishes(kept.seams, film) {
        some(kept.seams)
      } else if progress.seams != before and finishes(progress.seams, film) {
        some(progress.seams)
      } else {
        saved.print_of(film)
      }

  // No picture is ever lost, and none is gained but by finishing it, in just those two ways.
  claim @films.last() is some(kept)
    and has_pictures_of_both(kept, saved, before, progress.seams, film)

  // No picture changes its place in the album, so a stamp that has been sent to someone stays true.
  claim @films.last() is some(kept)
    and keeps_places(saved.order_found(film), kept.order_found(film))

  // Saving one film never costs the player their work on another.
  claim every other in old @films {
    other.reel == progress.reel
      or other.pins.count(is_pinned => is_pinned) <= 1
      or @films.has(other)
  }

  claim @films[..@films.size - 1]
    == (old @films).filter(it => it.reel != progress.reel and it.is_begun())

  @put_last((@progress_in(progress.reel) else progress).after_move(progress, before, film))
}

pub fn Shelf.put_last(edit self, take latest: Progress) {
  @films.retain(it => it.reel != latest.reel and it.is_begun())
  @films.push(latest)
}

// Makes the bends that led from `before` to `after` in other seams too.
fn with_bends(other: Seams, before: Seams, after: Seams) -> Seams {
  require before.count() == after.count()
  claim has_bends_of_both(result, other, before, after)

  seams = if other.count() == before.count() { other } else { after }
  list: List<Seam> = List.filled_by(before.count(), seam => List.filled_by(knot_count, knot => {
    offset = after.list[seam][knot]
    if offset == before.list[seam][knot] { seams.list[seam][knot] } else { offset }
  }))

  Seams { list }
}

// What's to be added to a film's save, by a move, by moves that couldn't be saved or by a receipt.
pub data Work {
  reel: Reel,

  // These frames are pinned, as well as those that were.
  pins: List<Bool>,

  // These replace the saved seams. `print` is set aside beside them, unless they finish the film.
  seams: Seams,
  print: Seams?,

  // The cuts that finished the film on the way. Any new picture goes after the saved ones.
  cuts: List<Seams>,

  // Whether to check the saved pictures again even if nothing has been finished, which is slow.
  always_checks: Bool = true,
}

pub fn Progress.with_work(self, work: Work, film: Film) -> Progress {
  Work { reel, pins, seams, .. } = work
  showing = as_print(seams, film)
  later = work.cuts + listed(showing)
  proof later_cuts_move_no_picture(@cuts(film), later, film)
  pictures = if later.is_empty() and not work.always_checks {
    @pictures
  } else {
    one_cut_of_each(@cuts(film) + later, film)
  }

  Progress {
    reel,
    pins: List.filled_by(pins.size, frame => pins[frame] or @pins.get(frame) == true),
    seams,
    set_aside: if showing is none { work.print } else { none },
    pictures,
  }
}

fn Progress.after_move(self, moved: Progress, before: Seams, film: Film) -> Progress {
  require before.count() == moved.seams.count()
  claim has_pictures_of_both(result, self, before, moved.seams, film)
  claim keeps_places(@order_found(film), result.order_found(film))

  // Another tab's bends may spoil the picture that this move finished, but it's still the print.
  made = if moved.seams == before { none } else { as_print(moved.seams, film) }
  work = Work {
    reel: moved.reel,
    pins: moved.pins,
    seams: with_bends(@seams, before, moved.seams),
    print: made else @print_of(film),
    cuts: listed(made),
    always_checks: false,  // Most moves finish nothing, and needn't wait.
  }

  @with_work(work, film)
}

// This is what another tab has saved, and `unsaved` is what this one couldn't. Both went on from
// `base`. The other's moves came later, so it has the last word on a knot that both have bent, on
// the print and on the seams of a picture that both have made.
pub fn Progress.joined_with(self, unsaved: Progress, base: Progress, film: Film) -> Progress {
  claim result.reel == unsaved.reel and has_pins_of_both(result, self, unsaved)
  claim if base.seams.count() == @seams.count() {
    has_bends_of_both(result.seams, unsaved.seams, base.seams, @seams)
  }

  claim every picture: Picture {
    result.has_found(picture, film)
      == (@has_found(picture, film)
        or unsaved.has_found(picture, film)
        or makes(result.seams, picture, film))
  }

  claim keeps_places(@order_found(film), result.order_found(film))

  seams = if base.seams.count() == @seams.count() {
    with_bends(unsaved.seams, base.seams, @seams)
  } else {
    unsaved.seams
  }

  their_print = @print_of(film)
  work = Work {
    reel: unsaved.reel,
    pins: unsaved.pins,
    seams,
    print: if their_print == base.print_of(film) { unsaved.print_of(film) } else { their_print },
    cuts: unsaved.cuts(film) + @pictures.filter(it => not base.pictures.has(it)),
  }

  @with_work(work, film)
}

// Saved progress is played back through the game's own moves, so it can't break any of its rules.
pub fn Progress.play_back(self, edit game: Game) {
  claim identical(game.film, (old game).film)
  claim game.seams == if @seams.count() == game.seams.count() { @seams } else { (old game).seams }

  // No frame comes unpinned, and none is pinned but those that were saved so.
  claim every frame, was_pinned in (old game).layout.pins {
    game.layout.pins[frame] == was_pinned or (not was_pinned and @pins.get(frame) == true)
  }

  loose = copy game.layout.loose
  for frame, camera in copy game.film.cameras {
    if @pins.get(frame) != true or game.layout.pins[frame] { continue }
    game.lay_out(frame, camera)
    _ = game.try_to_pin()
  }

  // Pinning those put away the frame that the player was lining up.
  if loose is some(it) { game.lay_out(it.frame, it.placement) }
  game.set_seams(@seams)
}

pub fn Shelf.resume(self, reel: Reel) -> Game {
  claim result.film.reel == reel
  claim match @progress_in(reel) {
    some(saved) if saved.seams.count() == reel.seam_count() => result.seams == saved.seams
    else => result.seams == Seams.straight(reel.seam_count())
  }

  var game = Game(make_film(reel))
  progress = @progress_in(reel) else return game
  progress.play_back(edit game)
  game.set_watching(not game.is_begun())
  game
}
