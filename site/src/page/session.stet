// The game that's being played, and the moves that the page can make in it.
import extra/undo
import ../camera { Placement }
import ../collection { Collection }
import ../game { Game, Stage }
import ../geometry { Point, degree }
import ../layout { Fit }
import ../pictures { Pictures, all_pictures, picture_of }
import ../reels { Reel, first_reel }
import ../progress { Progress, Shelf }
import ../pull { Pull }
import ../seams { Knot, Seams }
import ../stamp { stamp_of }
import ./effects
import ./films
import ./saves
import ./sound

pub var game = first_game(saves.latest_shelf())

fn first_game(played: Shelf) -> Game {
  played.resume(films.requested() else played.films.last()?.reel else first_reel)
}

// How well the loose frame fitted when it was last let go, if it has been moved at all.
pub var last_fit: Fit? = none

// The seams as they were when the pull that's under way began.
var before_pull: Seams? = none

// Whether the player is looking for a picture that they haven't found.
var is_searching = false

var history = undo.History<Seams>.new()

pub live reel = @game.film.reel
pub live loose = @game.layout.loose
pub live can_undo = @history.can_undo()
pub live can_redo = @history.can_redo()
pub live is_straight = @game.seams == Seams.straight(@reel.seam_count())

// Whether a search has only come upon a picture that was found before.
pub live is_repeat =
  @is_searching and @game.stage() == :finished and @found.has(picture_of(@game.seams, @film))

pub live would_print = @game.stage() == :finished and not @is_repeat

// A seam that only passes through the right place in the middle of a pull doesn't end the game.
pub live stage = if @before_pull is none and not @is_repeat { @game.stage() } else { Stage.cutting }

live progress = Progress { reel: @reel, pins: @game.layout.pins, seams: @game.seams }
live saved = saves.shelf.progress_in(@reel)

// The last picture of this film that was finished, in any tab.
pub live print = @saved?.print_of(@game.film)

// These stand apart from the game, so that a move doesn't set off another search of the film.
live film = @game.film
live pictures = all_pictures(@film)

live found = @saved?.found_in(@film) else Pictures()
pub live collection = Collection(@pictures, @found)

// There's a stamp just while the print is up.
pub live stamp = if @stage == :finished { some(stamp_of(@game, @found)) } else { none }

// What this tab has yet to save. That's its visit to a film that has just been chosen, and then any
// move since it was last in step with the shelf.
type Owed = visit | moves_since(Progress)

var owed = Owed.visit

// Saving this tab's moves and taking in another's both wait until a pull has been let go.
task keep_in_step {
  run while @before_pull is none
  restart on @progress, @saved

  get_in_step()
}

fn get_in_step() {
  saves.reread_and_mend()

  // Counting checks every picture, which only a search needs to wait for.
  found_before = if @is_searching { some(@found.size) } else { none }
  save_what_is_owed()
  take_in_saved_moves()
  if found_before is some(count) { end_search_if_done(count) }
}

fn save_what_is_owed() {
  match copy @owed {
    :visit => saves.save_visit(@progress, @film)
    :moves_since(last) => if last != @progress { saves.save_move(@progress, last.seams, @film) }
  }
}

fn take_in_saved_moves() {
  if @saved is some(saved) and (saved.pins, saved.seams) != (@progress.pins, @progress.seams) {
    saved.play_back(edit @game)
    @history.clear()  // Undo would take back the other tab's cuts too.
  }

  // What came from another tab isn't saved again, since that could overwrite its next move.
  @owed = :moves_since(@progress)
}

// Any new picture that this tab has just saved ends a search, but of another tab's only the last.
fn end_search_if_done(found_before: Int) {
  if @found.size > found_before or @collection.missing.is_empty() { @is_searching = false }
}

pub fn open(chosen: Reel) {
  @game = saves.latest_shelf().resume(chosen)
  @owed = :visit
  @last_fit = none
  @is_searching = false
  @history.clear()
}

// Choosing the film that's open already makes it the latest, and costs no step to undo.
pub fn reopen() {
  @owed = :visit
  get_in_step()
  if @game.is_begun() { set_watching(false) }
}

pub fn set_watching(is_watching: Bool) { @game.set_watching(is_watching) }

// A frame always lands askew, so that it has to be turned as well as slid.
pub fn lay_out(frame: Int, center: Point) {
  if @loose?.frame == frame { return }
  skew = if (frame + @reel.number) % 2 == 0 { 9.0 } else { -9.0 }
  @game.lay_out(frame, Placement { center, angle: @game.film.cameras[frame].angle + skew * degree })
  @last_fit = none
}

pub fn move_loose(to: Placement) { @game.move_loose(to) }

// Lets go of the loose frame, which pins it if it lines up.
pub fn drop_loose() {
  frame = @loose?.frame else return
  @last_fit = @game.loose_fit()
  if not @game.try_to_pin() { return }
  effects.flash(frame)
  sound.play_pin()
}

pub fn nudge_loose(across: F64, down: F64, turn: F64) {
  from = @loose?.placement else return
  move_loose(Placement { center: from.center.moved(across, down), angle: from.angle + turn })
  drop_loose()
}

pub fn begin_pull() { @before_pull = @game.seams }

pub fn pull_to(edit pull: Pull, spot: Point) {
  var seams = @game.seams
  pull.follow(edit seams, spot)
  @game.set_seams(seams)
}

// A whole pull is one step to undo.
pub fn end_pull() {
  before = @before_pull.take() else return
  if before == @game.seams { return }
  @history.record(before)
  if @would_print { sound.play_finish() }
}

pub fn cancel_pull() {
  if @before_pull.take() is some(before) { @game.set_seams(before) }
}

// This is part of the pull that's under way.
pub fn bend(seam: Int, knot: Knot, column: Int) { @game.bend(seam, knot, column) }

pub fn move_knot(seam: Int, knot: Knot, column: Int) {
  begin_pull()
  bend(seam, knot, column)
  end_pull()
}

fn cut_along(seams: Seams) {
  begin_pull()
  @game.set_seams(seams)
  end_pull()
}

pub fn straighten() {
  if @before_pull is none { cut_along(Seams.straight(@reel.seam_count())) }
}

pub fn find_another() { @is_searching = true }

pub fn go_back_to_print() {
  if @before_pull is not none { return }
  @is_searching = false

  // A tab that's out of date would bring back an older print, which would then replace the last.
  get_in_step()
  if @print is some(seams) { cut_along(seams) }
}

pub fn step_back() {
  var seams = @game.seams
  if @before_pull is none and @history.undo(edit seams) { @game.set_seams(seams) }
}

pub fn step_forward() {
  var seams = @game.seams
  if @before_pull is none and @history.redo(edit seams) { @game.set_seams(seams) }
}
