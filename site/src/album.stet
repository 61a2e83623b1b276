// What the album says of each film that has been begun.
import ./collection { Collection }
import ./film { Film }
import ./game { Game, Stage }
import ./pictures { all_pictures }
import ./progress { Progress, Shelf }
import ./seams { Seams }

// The last to be opened or played comes first.
pub fn films_of(shelf: Shelf) -> List<Progress> {
  claim every it: Progress { result.has(it) == (shelf.films.has(it) and it.is_begun()) }
  claim if shelf.films.last() is some(last) and last.is_begun() { result.first() == last }

  shelf.films.filter(it => it.is_begun()).reversed()
}

pub data Leaf { stage: Stage, collection: Collection }

pub fn leaf_of(progress: Progress, film: Film) -> Leaf {
  Leaf {
    stage: stage_of(progress, film),
    collection: Collection(all_pictures(film), progress.found_in(film)),
  }
}

// The stage at which the film would resume.
pub fn stage_of(progress: Progress, film: Film) -> Stage {
  var game = Game(film)
  progress.play_back(edit game)
  game.set_watching(false)
  game.stage()
}

// Making a film takes a while, so this goes by the save alone. That can't tell an older save's
// finished picture from seams that have never finished one.
pub fn saved_stage(progress: Progress) -> Stage? {
  if progress.pins.has(false) { return :aligning }
  if progress.pictures.has(progress.seams) { return :finished }
  is_uncut = progress.seams == Seams.straight(progress.seams.count())
  if is_uncut or progress.set_aside is not none { :cutting } else { none }
}
