// The frames joined along their seams.
import browser
import ../film { Film }
import ../garden { picture_bounds }
import ../geometry { Bounds, Point, point }
import ../pull { knot_points }
import ../seams { Seams, picture_height, strip_start, strip_width }
import ./frames { paint_still }
import ./layers { Layers }
import ./pen { apart, clip_to, stroke, trace_line, trace_outline }

// Each frame is painted from the left edge of its band, and the next one then covers the rest of
// it. Clipping both edges would leave a hairline between them.
pub fn paint_panorama(
  pen: CanvasRenderingContext2D,
  film: Film,
  layers: Layers,
  seams: Seams,
  cast: F64 = 1.0,
) {
  for frame, camera in film.cameras {
    apart(pen, () => {
      clip_to(pen, picture_bounds(film.reel))
      trace_outline(pen, from_band_onward(seams, frame))
      pen.clip()
      paint_still(pen, layers.stills[frame], frame, camera, cast: cast)
    })
  }
}

// The edge steps from cell to cell, just as the count does.
fn from_band_onward(seams: Seams, frame: Int) -> List<Point> {
  right = F64(seams.picture_width())
  var corners: List<Point> = [point(right, F64(picture_height)), point(right, 0.0)]
  for row in 0..picture_height {
    left = F64(seams.band(frame, row).0)
    corners.extend([point(left, F64(row)), point(left, F64(row + 1))])
  }

  corners
}

// The parts of the frames that stick out of the picture are only faint.
pub fn paint_offcuts(pen: CanvasRenderingContext2D, film: Film, layers: Layers) {
  apart(pen, () => {
    pen.global_alpha *= 0.2
    for frame, camera in film.cameras { paint_still(pen, layers.stills[frame], frame, camera) }
  })
}

pub fn trace_seam(pen: CanvasRenderingContext2D, seams: Seams, seam: Int) {
  trace_line(pen, knot_points(seams, seam))
}

pub fn paint_seam(
  pen: CanvasRenderingContext2D,
  seams: Seams,
  seam: Int,
  is_active: Bool,
  pixel: F64,
) {
  if is_active { paint_limits(pen, seam, pixel) }
  trace_seam(pen, seams, seam)
  stroke(pen, "#2a2033a0", 3.5 * pixel)
  stroke(pen, if is_active { "#ffc95e" } else { "#fffaf0" }, 1.6 * pixel)
}

// The part of the picture in which a seam can move.
pub fn strip_bounds(seam: Int) -> Bounds {
  left = F64(strip_start(seam))
  Bounds { left, top: 0.0, right: left + F64(strip_width), bottom: F64(picture_height) }
}

fn paint_limits(pen: CanvasRenderingContext2D, seam: Int, pixel: F64) {
  strip = strip_bounds(seam)
  pen.begin_path()
  pen.rect(strip.left, strip.top, strip.width(), strip.height())
  stroke(pen, "#2a203350", pixel)
}
