// Paints the sheet again whenever something on it changes.
import browser
import ../geometry { point }
import ../paint/cloth { paint_cloth }
import ../paint/frames { paint_flash, paint_loose, paint_pinned, paint_pins }
import ../paint/layers { Layers }
import ../paint/notes { paint_ghosts, paint_spotlight, sightings_of }
import ../paint/panorama { paint_offcuts, paint_panorama, paint_seam, trace_seam }
import ../paint/pen { apart, pen_of, stroke_as_hint, trace_outline }
import ../paint/portrait { paint_portrait }
import ../paint/projection { paint_projection }
import ../shapes { whole }
import ./darkroom
import ./effects
import ./hands
import ./hints
import ./knots
import ./projector
import ./session
import ./spotlight
import ./viewport

live active_seam = if hands.within_reach is some(:pulling(pull)) {
  some(pull.seam)
} else {
  knots.focused_seam
}

// This has all that the painting depends on, so that a task can follow it.
pub live scene = (
  (darkroom.layers, viewport.screen, viewport.zoom),
  (session.stage, session.game.layout, projector.time, effects.flash_strength, effects.developed),
  (session.game.seams, @active_seam, spotlight.who, hints.is_place_shown),
  (hints.drawn, hints.seams_shown, session.stamp),
)

pub fn paint_sheet(canvas: HTMLCanvasElement) {
  layers = darkroom.layers else return
  pen = cleared_pen(canvas)
  paint_cloth(pen, viewport.cloth, is_lit: session.stage != :watching)
  match session.stage {
    :watching => paint_projection(pen, session.game.film, layers, projector.time)
    :aligning => paint_layout(pen, layers)
    :cutting => paint_cutting(pen, layers)
    :finished => paint_finished(pen, layers)
  }

  if effects.flash_strength > 0.0
      and session.game.film.cameras.get(effects.flashed_frame) is some(camera) {
    paint_flash(pen, camera, effects.flash_strength)
  }
}

// Sizing a canvas wipes it. The pen then works in the picture's units.
fn cleared_pen(canvas: HTMLCanvasElement) -> CanvasRenderingContext2D {
  density = min(window.device_pixel_ratio, 2.5)
  canvas.width = whole(viewport.screen.width * density)
  canvas.height = whole(viewport.screen.height * density)
  pen = pen_of(canvas)
  pen.image_smoothing_quality = :medium
  pen.scale(density, density)
  origin = viewport.on_screen(point(0.0, 0.0))
  pen.translate(origin.x, origin.y)
  pen.scale(viewport.zoom.scale, viewport.zoom.scale)
  pen
}

fn paint_layout(pen: CanvasRenderingContext2D, layers: Layers) {
  game = session.game
  for frame, camera in game.film.cameras {
    if game.layout.pins[frame] { paint_pinned(pen, layers.stills[frame], frame, camera) }
  }

  for frame, camera in game.film.cameras {
    if game.layout.pins[frame] { paint_pins(pen, camera) }
  }

  loose = game.layout.loose else return
  if hints.is_place_shown {
    trace_outline(pen, game.film.cameras[loose.frame].corners())
    stroke_as_hint(pen, viewport.pixel)
  }

  is_lined_up = game.loose_fit() == :lined_up
  paint_loose(
    pen,
    layers.stills[loose.frame],
    loose.frame,
    loose.placement,
    is_lined_up,
    viewport.pixel,
  )
}

fn paint_cutting(pen: CanvasRenderingContext2D, layers: Layers) {
  game = session.game
  paint_offcuts(pen, game.film, layers)
  paint_panorama(pen, game.film, layers, game.seams)
  sightings = sightings_of(game, layers)
  if @active_seam is some(seam) { paint_ghosts(pen, sightings, seam) }
  if spotlight.who is some(who) { paint_spotlight(pen, game, sightings, who, viewport.pixel) }
  for seam in 0..game.seams.count() {
    if seam < hints.seams_shown and hints.drawn is some(dashes) {
      trace_seam(pen, dashes, seam)
      stroke_as_hint(pen, viewport.pixel)
    }

    paint_seam(pen, game.seams, seam, @active_seam == seam, viewport.pixel)
  }
}

// The offcuts and the seams fade away as the print develops.
fn paint_finished(pen: CanvasRenderingContext2D, layers: Layers) {
  game = session.game
  stamp = session.stamp else panic("a print always has a stamp")
  remaining = 1.0 - effects.developed
  apart(pen, () => {
    pen.global_alpha = remaining
    paint_offcuts(pen, game.film, layers)
  })

  paint_portrait(pen, game, layers, stamp, effects.developed)
  apart(pen, () => {
    pen.global_alpha = remaining
    for seam in 0..game.seams.count() { paint_seam(pen, game.seams, seam, false, viewport.pixel) }
  })
}
