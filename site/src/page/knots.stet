// The knots of the seams. They're elements over the canvas, so that the keyboard can reach them.
import ../pull { knot_point, step_from }
import ../seams { Knot, knot_count, strip_width }
import ./hands
import ./hints
import ./session
import ./viewport

const step = 4
const long_step = 24

// The seam that has the keyboard's focus.
pub var focused_seam: Int? = none

// A knot that's removed while it has the focus hears no blur.
task forget_focus {
  restart on session.stage, session.reel

  @focused_seam = none
}

pub view Knots() {
  for seam in 0..session.game.seams.count() {
    <Seam seam={seam}/>
  }
}

// Tab stops at one knot of each seam, and the up and down keys reach the others.
view Seam(seam: Int) {
  var current = knot_count / 2

  for knot in 0..knot_count {
    at = viewport.on_screen(knot_point(session.game.seams, seam, knot))
    <div
      id="knot-{seam}-{knot}"
      class="knot"
      class.held={hands.grip is some(:pulling(pull)) and pull.seam == seam and pull.knot == knot}
      role="slider"
      tabindex={if knot == @current { 0 } else { -1 }}
      aria-label="Seam {seam + 1}, knot {knot + 1}"
      aria-valuemin="0"
      aria-valuemax={strip_width}
      aria-valuenow={session.game.seams.list[seam][knot]}
      style.left="{at.x}px"
      style.top="{at.y}px"
      on.focus={
        @current = knot
        show(seam, knot)
      }
      on.blur={@focused_seam = none}
      on.keyup={@focused_seam = seam}
      on.keydown={press(event, seam, knot)}
    ></div>
  }
}

// A press gives a knot the focus too, and the sheet mustn't move from under the pointer.
fn show(seam: Int, knot: Knot) {
  if hands.grip is none {
    viewport.bring_into_view(knot_point(session.game.seams, seam, knot))
  }
}

fn nudge(seam: Int, knot: Knot, distance: Int) {
  column = session.game.seams.knot_column(seam, knot)
  session.move_knot(seam, knot, step_from(column, distance, hints.place_of(seam, knot)))
  show(seam, knot)
}

fn press(event: KeyEvent, seam: Int, knot: Knot) {
  if hands.grip is not none or event.alt or event.ctrl or event.meta { return }
  distance = if event.shift { long_step } else { step }
  match event.key {
    "ArrowLeft" => nudge(seam, knot, -distance)
    "ArrowRight" => nudge(seam, knot, distance)
    "," => nudge(seam, knot, -1)
    "." => nudge(seam, knot, 1)
    "ArrowUp" => Window.focus("knot-{seam}-{max(knot - 1, 0)}")
    "ArrowDown" => Window.focus("knot-{seam}-{min(knot + 1, knot_count - 1)}")
    else => return
  }

  event.prevent_default()
}
