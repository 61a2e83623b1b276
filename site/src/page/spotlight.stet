// Picks out one relative in every frame, when their name is pointed at or pressed.
import ../family { Relative }
import ./session

var pointed_at: Relative? = none
pub var chosen: Relative? = none

pub live who = if @pointed_at is none { @chosen } else { @pointed_at }

pub fn point_at(relative: Relative?) { @pointed_at = relative }

pub fn toggle(relative: Relative) {
  @chosen = if @chosen == relative { none } else { relative }
  @pointed_at = none
}

// The spotlight goes off as soon as the player goes back to cutting.
task switch_off {
  restart on session.game.seams, session.stage

  @chosen = none
  @pointed_at = none
}
