// The canvas with the bedsheet on it.
import browser
import ../paint/cloth { paint_cloth }
import ../paint/pen { pen_of }
import ../paint/prints { Prints, print_film }
import ../paint/projection { paint_projection }
import ../shapes { whole }
import ./projector
import ./session
import ./viewport

var prints: Prints? = none

task develop {
  restart on session.film.reel

  @prints = print_film(session.film)
}

task repaint {
  restart on @prints, viewport.placement, projector.time

  await next_draw()
  ready = @prints else return
  pen = cleared_pen(document.element("canvas#picture"))
  paint_cloth(pen, viewport.cloth, is_lit: false)
  paint_projection(pen, session.film, ready, projector.time)
}

// Sizing a canvas wipes it. The pen then works in the picture's units.
fn cleared_pen(canvas: HTMLCanvasElement) -> CanvasRenderingContext2D {
  density = min(window.device_pixel_ratio, 2.5)
  canvas.width = whole(viewport.width * density)
  canvas.height = whole(viewport.height * density)
  pen = pen_of(canvas)
  pen.scale(density, density)
  pen.translate(viewport.placement.x, viewport.placement.y)
  pen.scale(viewport.placement.scale, viewport.placement.scale)
  pen
}

fn follow_size(element: HTMLElement) {
  ResizeObserver(_ => viewport.resize(F64(element.client_width), F64(element.client_height)))
    .observe(element)
}

pub view Sheet() {
  <div id="sheet" on.mount={follow_size(element)}>
    <canvas
      id="picture"
      role="img"
      aria-label="A home movie of a picnic, playing on a bedsheet"
    ></canvas>
  </div>
}
