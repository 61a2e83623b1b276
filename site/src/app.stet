import browser
import ./film { make_film }
import ./paint/pen { pen_of }
import ./paint/prints { print_film }
import ./reels { Reel }

fn paint(canvas: HTMLCanvasElement) {
  pen = pen_of(canvas)
  for frame, still in print_film(make_film(Reel { length: :long, number: 1 })).stills {
    pen.draw_image(still.canvas, frame % 3 * 640, frame / 3 * 520, 640, 520)
  }
}

view Page() {
  <canvas
    width="1920"
    height="1040"
    role="img"
    aria-label="The frames"
    on.mount={paint(element)}
  ></canvas>
}
