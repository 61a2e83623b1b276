// The film as the projector throws it on the sheet, centered on the origin.
import browser
import random
import ../camera { frame_height, frame_width, wobble }
import ../film { Film }
import ../geometry { ease, point }
import ../movie { actors_at, camera_at, end_of, lead_time }
import ../shapes { whole }
import ./layers { Layers, frame_bounds, look_through, paint_shadow }
import ./pen { apart, fill_bounds, fill_disc, fill_shapes, stroke, trace_line }

pub fn paint_projection(pen: CanvasRenderingContext2D, film: Film, layers: Layers, time: F64) {
  apart(pen, () => {
    pen.begin_path()
    pen.round_rect(frame_bounds.left, frame_bounds.top, frame_width, frame_height, 26)
    paint_glow(pen)
    pen.clip()
    apart(pen, () => paint_scene(pen, film, layers, time))
    paint_vignette(pen)
    paint_dust(pen, time)

    // The film fades to blank leader at each end, so that it can loop.
    pen.global_alpha = 1.0 - ease(min(time + lead_time, end_of(film) - time) / 0.15)
    pen.fill_style = "#f3dfb4"
    fill_bounds(pen, frame_bounds)
  })
}

fn paint_glow(pen: CanvasRenderingContext2D) {
  apart(pen, () => {
    pen.shadow_color = "#ffdf9e"
    pen.shadow_blur = 46
    pen.fill_style = "#ffdf9e"
    pen.fill()
  })
}

fn paint_scene(pen: CanvasRenderingContext2D, film: Film, layers: Layers, time: F64) {
  look_through(pen, camera_at(film, time))
  layers.garden.paint(pen)
  for actor in actors_at(film, time) {
    paint_shadow(pen, actor.mark)
    fill_shapes(pen, actor.mark.shapes(actor.who, actor.posture))
  }
}

fn paint_vignette(pen: CanvasRenderingContext2D) {
  shade = pen.create_radial_gradient(0, 0, 150, 0, 0, 430)
  shade.add_color_stop(0, "#ffc87822")
  shade.add_color_stop(0.55, "#b9742e30")
  shade.add_color_stop(1, "#2a1408a0")
  pen.fill_style = shade
  fill_bounds(pen, frame_bounds)
}

fn paint_dust(pen: CanvasRenderingContext2D, time: F64) {
  var rng = random.new(whole(time * 40.0))
  for _ in 0..5 {
    speck = point(frame_bounds.right * wobble(edit rng), frame_bounds.bottom * wobble(edit rng))
    fill_disc(pen, "#2a1a1070", speck, 0.5 + 1.4 * rng.float())
  }

  if rng.chance(0.35) {
    x = frame_bounds.right * wobble(edit rng)
    trace_line(pen, [
      point(x, frame_bounds.top),
      point(x + 4.0 * wobble(edit rng), frame_bounds.bottom),
    ])
    stroke(pen, "#fff8e050", 0.9)
  }
}
