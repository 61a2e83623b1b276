// The tray of frames, and the controls for lining them up.
import browser
import icons { Icon }
import random
import ../camera { Placement }
import ../geometry { degree }
import ../layout { Fit, most_turn }
import ../paint/pen { pen_of }
import ../reels { Reel }
import ../shapes { whole }
import ./darkroom { Canvas }
import ./hands
import ./hints { HintButton }
import ./session
import ./viewport

const letters = ["A", "B", "C", "D", "E"]

// The tray is shuffled, so that it doesn't give away where a frame goes.
pub fn tray_order(reel: Reel) -> List<Int> {
  var frames = List.filled_by(reel.length.frame_count, frame => frame)
  var rng = random.stream(reel.seed(), 2)
  rng.shuffle(edit frames)
  frames
}

fn advice(is_loose: Bool, fit: Fit?) -> Str {
  match (is_loose, fit) {
    (false, some(:lined_up)) => "Pinned. Pick another frame from the strip."
    (false, _) => "One frame is pinned already. Pick another from the strip."
    (true, some(:needs_turning)) =>
      "That's the place. Now turn it until the fence runs straight through."
    (true, some(:needs_sliding)) =>
      "The angle is right. Slide it a little, until nothing in the garden looks doubled."
    (true, _) => "Slide it until the trees match a pinned frame's, and turn it by a corner. Never mind the people."
  }
}

pub view Aligning() {
  live pins = session.game.layout.pins

  <section class="bench">
    <hgroup>
      <h2>
        "Line up the frames "
        <small>"{@pins.count(is_pinned => is_pinned)} of {@pins.size} pinned"</small>
      </h2>
      <p role="status">{advice(session.loose is not none, session.last_fit)}</p>
    </hgroup>
    <div class="actions"><TurnSlider/><HintButton/></div>
    <div class="strip" role="group" aria-label="Frames">
      for slot, frame in tray_order(session.reel) key frame {
        <Thumbnail frame={frame} letter={letters[slot]} is_pinned={@pins[frame]}/>
      }
    </div>
  </section>
}

fn turn_to(degrees: Int) {
  loose = session.loose else return
  session.move_loose(Placement { ..loose.placement, angle: F64(degrees) * degree })
}

// The slider keeps its keys to itself, or they'd slide the frame too.
view TurnSlider() {
  live degrees = whole((session.loose?.placement.angle else 0.0) / degree)

  <label class="turn">
    "Turn"
    <input
      type="range"
      min={whole(-most_turn / degree)}
      max={whole(most_turn / degree)}
      disabled={session.loose is none}
      value={@degrees}
      on.input={turn_to(value)}
      on.change={session.drop_loose()}
      on.keydown={if event.key.starts_with("Arrow") { event.stop_propagation() }}
    />
  </label>
}

fn paint_thumbnail(canvas: HTMLCanvasElement, frame: Int) {
  layers = darkroom.layers else return
  pen = pen_of(canvas)
  pen.image_smoothing_quality = :high
  pen.draw_image(layers.stills[frame].canvas, 0, 0, canvas.width, canvas.height)
}

view Thumbnail(frame: Int, letter: Str, is_pinned: Bool) {
  <button
    class="plain"
    aria-label="Frame {letter}"
    aria-pressed={session.loose?.frame == frame}
    disabled={is_pinned}
    on.pointerdown={hands.press_in_tray(frame, event)}
    on.pointermove={hands.move(event)}
    on.pointerup={hands.lift(event)}
    on.pointercancel={hands.cancel()}
    on.click={session.lay_out(frame, viewport.zoom.center)}
  >
    <Canvas width="256" height="208" on.paint={paint_thumbnail(value, frame)}/>
    if is_pinned { <Icon name={icons.pin}/> }
  </button>
}
