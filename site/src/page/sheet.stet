// The canvas with the bedsheet on it.
import browser
import extra/gestures
import extra/zoomable/buttons { Buttons }
import ../game { Stage }
import ../geometry { degree }
import ./hands { Grip }
import ./knots { Knots }
import ./labels { Labels }
import ./painter
import ./session
import ./viewport

table description(stage: Stage) -> Str {
  :watching => "A home movie of a picnic, playing on a bedsheet"
  :aligning => "Frames of the film, lying on the bedsheet"
  :cutting  => "The frames joined into a panorama, with a seam between each and the next"
  :finished => "The finished portrait, with everyone in it once"
}

fn cursor_for(grip: Grip?) -> Literal {
  match grip {
    none => "default"
    some(:turning(_, _)) => "grab"
    some(:pulling(_)) => "ew-resize"
    some(_) => "move"
  }
}

fn follow_size(element: HTMLElement) {
  ResizeObserver(_ => viewport.resize(F64(element.client_width), F64(element.client_height)))
    .observe(element)
}

// The wheel turns a loose frame. With Ctrl it zooms, and otherwise it pans a sheet that's zoomed
// in.
fn roll_wheel(event: PointerEvent) {
  if session.stage == :watching or hands.grip is not none { return }
  is_zooming = event.ctrl or event.meta
  if session.loose is not none and not is_zooming {
    event.prevent_default()
    session.nudge_loose(0.0, 0.0, (event.dy / 60.0).clamp(-1.5, 1.5) * degree)
  } else if is_zooming or viewport.can_zoom_out {
    event.prevent_default()
    viewport.follow(gestures.wheel(event))
  }
}

pub view Wall() {
  <div class="wall">
    <Sheet/>
    if session.stage != :watching {
      <Buttons
        can_zoom_in={viewport.can_zoom_in}
        can_zoom_out={viewport.can_zoom_out}
        on.zoom={viewport.magnify(value)}
      />
    }
  </div>
}

view Sheet() {
  live stamped = if session.stamp is some(stamp) { ", stamped {stamp.words()}" } else { "" }

  task repaint {
    restart on painter.scene

    await next_draw()
    painter.paint_sheet(document.element("canvas#picture"))
  }

  <div
    id="sheet"
    style.cursor={cursor_for(hands.within_reach)}
    on.mount={follow_size(element)}
    on.pointerdown={hands.press(event)}
    on.pointermove={hands.move(event)}
    on.pointerup={hands.lift(event)}
    on.pointercancel={hands.interrupt(event)}
    on.pointerleave={hands.leave()}
    on.wheel={roll_wheel(event)}
  >
    <canvas id="picture" role="img" aria-label="{description(session.stage)}{@stamped}"></canvas>
    if session.stage == :cutting { <Labels/><Knots/> }
  </div>
}
