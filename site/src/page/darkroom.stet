// Keeps paint on the canvases, which a reset of the browser's graphics wipes.
//
// The sheet is painted from `layers`, and follows them. Any other canvas on the page is a `Canvas`,
// and one that keeps the layers of another film gets them from `layers_of`.
import browser
import ../film { Film }
import ../paint/layers { Layers, paint_layers }
import ./session

var latest: Layers? = none

// Those of the film that's being played. It's none for the moment after a film has been chosen.
pub live layers = if @latest?.reel == session.reel { @latest } else { none }

// This goes up whenever those have been painted, for a new film or after a reset.
var edition = 0

var resets = 0

task paint_film {
  restart on session.reel, @resets

  fresh = paint_layers(session.game.film)
  @latest = copy fresh
  @edition += 1

  // A layer isn't in the document, so it's heard apart from the canvases that are.
  document.on_contextrestored(_ => count_reset(), capture: true)
  await fresh.garden.canvas.next_contextrestored()
  count_reset()
}

// Each canvas comes back by itself, so this waits for the last of them.
action count_reset() {
  restart if running

  await sleep(50ms)
  @resets += 1
}

// Asks to be painted as it appears, and again with each edition of the layers. Give it a `key` if
// what it shows can change otherwise.
pub view Canvas(on.paint: HTMLCanvasElement, ...canvas) {
  <canvas key={@edition} on.mount={on.paint(element)} ...></canvas>
}

// A view's tasks run before it's drawn, so these are fresh by the time that its canvases ask.
pub helper layers_of(film: Frozen<Film>?, sharpness: F64) {
  pub var layers: Layers? = none

  task paint {
    restart on film, @edition

    @layers = film.map(it => paint_layers(it, sharpness: sharpness))
  }
}
