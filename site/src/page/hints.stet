// Help for a player who's stuck. It shows the way, and leaves the moves to them.
import icons { Icon }
import ../pull { knot_points }
import ../seams { Knot }
import ./hands
import ./session
import ./viewport

// Whether the loose frame's place is outlined on the sheet.
pub var is_place_shown = false

// The seams that the hints lead to, and how many of them are drawn, from the left.
live seams = session.collection.hinted(session.game.film)
pub var seams_shown = 0

// The film isn't searched until a hint is asked for.
pub live drawn = if @seams_shown > 0 { some(@seams) } else { none }

pub live is_on_offer = match session.stage {
  :aligning => session.loose is not none and not @is_place_shown
  :cutting => @seams_shown < session.reel.seam_count()
  :watching | :finished => false
}

// The column that a knot has on the dashes, if its seam's are drawn.
pub fn place_of(seam: Int, knot: Knot) -> Int? {
  if seam < @seams_shown { @seams.knot_column(seam, knot) } else { none }
}

pub fn give() {
  if not @is_on_offer { return }
  hands.cancel()  // The sheet mustn't move from under another finger.
  film = session.game.film
  if session.loose is some(loose) {
    @is_place_shown = true

    // The frame stays in sight too, or there'd be nothing to drag there.
    viewport.show_all_of(film.cameras[loose.frame].corners() + [loose.placement.center])
  } else {
    viewport.show_all_of(knot_points(@seams, @seams_shown))
    @seams_shown += 1
  }
}

task forget_place {
  restart on session.loose?.frame

  @is_place_shown = false
}

task forget_seams {
  restart on session.reel, session.stage

  @seams_shown = 0
}

pub view HintButton() {
  <button class="ghost" disabled={not @is_on_offer} on.click={give()}>
    <Icon name={icons.lightbulb}/>"Hint"
  </button>
}
