// The bedsheet, pegged to a line.
import browser
import math { pi }
import ../geometry { Bounds, Point, mix, point }
import ../shapes { slab, whole }
import ./pen { apart, fill_bounds, fill_shapes, stroke, trace_line, trace_outline }

// The sheet is dim while the film runs, and lit while there's work to do on it.
pub fn paint_cloth(pen: CanvasRenderingContext2D, bounds: Bounds, is_lit: Bool = true) {
  bays = whole(bounds.width() / 250.0)
  trace_line(pen, [
    point(bounds.left - 3000.0, bounds.top - 40.0),
    point(bounds.left, bounds.top - 2.0),
    point(bounds.right, bounds.top - 2.0),
    point(bounds.right + 3000.0, bounds.top - 40.0),
  ])
  stroke(pen, "#8d7c63", 2.5)
  apart(pen, () => {
    trace_outline(pen, hem(bounds, bays))
    pen.fill_style = if is_lit { "#efe6d4" } else { "#7d7482" }
    pen.fill()
    pen.clip()
    for bay in 0..=bays {
      paint_fold(pen, bounds, peg_column(bounds, bay, bays), 46.0 + 22.0 * F64(bay * 5).sin())
    }

    paint_stripes(pen, bounds)
  })

  for bay in 0..=bays {
    paint_peg(pen, point(peg_column(bounds, bay, bays), bounds.top))
  }
}

fn peg_column(bounds: Bounds, bay: Int, bays: Int) -> F64 {
  mix(bounds.left + 10.0, bounds.right - 10.0, F64(bay) / F64(bays))
}

// The top edge sags between the pegs, and the bottom one ripples.
fn hem(bounds: Bounds, bays: Int) -> List<Point> {
  steps = bays * 12
  shares = List.filled_by(steps + 1, i => F64(i) / F64(steps))
  top = shares.map(share => {
    sag = 9.0 * (share * F64(bays) * pi).sin().abs()
    point(mix(bounds.left, bounds.right, share), bounds.top + sag)
  })

  bottom = shares.map(share => {
    ripple = 4.0 * (share * F64(bays) * 2.0 * pi).cos() + 2.0 * (share * 23.0).sin()
    point(mix(bounds.right - 5.0, bounds.left + 5.0, share), bounds.bottom + ripple)
  })

  top + bottom
}

fn paint_fold(pen: CanvasRenderingContext2D, bounds: Bounds, column: F64, reach: F64) {
  shade = pen.create_linear_gradient(column - reach, 0, column + reach, 0)
  shade.add_color_stop(0, "#ffffff00")
  shade.add_color_stop(0.42, "#ffffff30")
  shade.add_color_stop(0.62, "#3a2a401c")
  shade.add_color_stop(1, "#3a2a4000")
  pen.fill_style = shade
  fill_bounds(pen, Bounds { ..bounds.grown(10.0), left: column - reach, right: column + reach })
}

fn paint_stripes(pen: CanvasRenderingContext2D, bounds: Bounds) {
  fill_shapes(pen, [
    slab("#4d6fa055", bounds.left, bounds.bottom - 26.0, bounds.width(), 5.0),
    slab("#4d6fa055", bounds.left, bounds.bottom - 17.0, bounds.width(), 1.5),
  ])
}

fn paint_peg(pen: CanvasRenderingContext2D, at: Point) {
  fill_shapes(pen, [
    slab("#d2a05f", at.x - 5.0, at.y - 18.0, 10.0, 38.0),
    slab("#9a6c36", at.x - 0.6, at.y - 18.0, 1.2, 38.0),
    slab("#77747a", at.x - 6.0, at.y - 4.0, 12.0, 3.5),
  ])
}
