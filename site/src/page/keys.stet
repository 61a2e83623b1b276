// The keyboard's shortcuts.
import widgets/shortcuts { Command }
import ../game { Stage }
import ../geometry { degree }
import ./album
import ./hands
import ./hints
import ./session
import ./viewport

// A step is smaller than the tolerance for pinning, so that it can't skip over a frame's place.
const step = 14.0

pub type Action =
  | slide(across: F64, down: F64)
  | turn(degrees: F64)
  | pan(across: F64, down: F64)
  | cancel_drag
  | undo
  | redo
  | hint

var listener = shortcuts.Listener()

// While something is being dragged, the only key that works is the one that puts it back.
live commands = if hands.grip is none { commands_for(session.stage) } else { [cancel_command()] }

fn command(id: Action, label: Str, keys: shortcuts.Keys) -> Command<Action> {
  Command { id, label, keys }
}

fn frame_commands() -> List<Command<Action>> {
  [
    command(:slide(-step, 0.0), "Slide a frame left", "left"),
    command(:slide(step, 0.0), "Slide it right", "right"),
    command(:slide(0.0, -step), "Slide it up", "up"),
    command(:slide(0.0, step), "Slide it down", "down"),
    command(:turn(-1.5), "Turn it counterclockwise", "q"),
    command(:turn(1.5), "Turn it clockwise", "e"),
  ]
}

fn seam_commands() -> List<Command<Action>> {
  [command(:undo, "Undo a cut", "mod+z"), command(:redo, "Redo it", "mod+shift+z")]
}

fn pan_commands() -> List<Command<Action>> {
  [
    command(:pan(-1.0, 0.0), "Look left, when zoomed in", "a"),
    command(:pan(1.0, 0.0), "Look right", "d"),
    command(:pan(0.0, -1.0), "Look up", "w"),
    command(:pan(0.0, 1.0), "Look down", "s"),
  ]
}

fn hint_command() -> Command<Action> { command(:hint, "Get a hint", "h") }

fn cancel_command() -> Command<Action> { command(:cancel_drag, "Give up a drag", "escape") }

fn commands_for(stage: Stage) -> List<Command<Action>> {
  match stage {
    :aligning => frame_commands() + pan_commands() + [hint_command()]
    :cutting | :finished => seam_commands() + pan_commands() + [hint_command()]
    :watching => []
  }
}

pub fn all_commands() -> List<Command<Action>> {
  frame_commands() + seam_commands() + pan_commands() + [hint_command(), cancel_command()]
}

fn slide(across: F64, down: F64) {
  session.nudge_loose(across, down, 0.0)
  if session.loose is some(loose) { viewport.bring_into_view(loose.placement.center) }
}

pub fn press(event: KeyEvent) {
  if album.is_open { return }  // A key comes here if nothing in the album has the focus.
  chosen = @listener.press(event, @commands) else return
  match chosen {
    :slide(across, down) => slide(across, down)
    :turn(degrees) => session.nudge_loose(0.0, 0.0, degrees * degree)
    :pan(across, down) => viewport.pan(across, down)
    :cancel_drag => hands.cancel()
    :undo => session.step_back()
    :redo => session.step_forward()
    :hint => hints.give()
  }
}
