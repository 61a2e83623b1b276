// Keeps the layers of the film that's being played, and makes them again if they're wiped.
import browser
import ../paint/layers { Layers, paint_layers }
import ./session

var latest: Layers? = none

// This is none for the moment between choosing a film and painting them.
pub live layers = if @latest?.reel == session.reel { @latest } else { none }

// This goes up with each new set of layers. A reset of the browser's graphics wipes every canvas,
// so one that's only painted as it appears needs this in its key.
pub var edition = 0

var resets = 0

task paint_film {
  restart on session.reel, @resets

  fresh = paint_layers(session.game.film)
  @latest = copy fresh
  @edition += 1

  // A layer isn't in the document, so it's heard apart from the canvases that are.
  document.on_contextrestored(_ => count_reset(), capture: true)
  await fresh.garden.canvas.next_contextrestored()
  count_reset()
}

// Each canvas comes back by itself, so this waits for the last of them.
action count_reset() {
  restart if running

  await sleep(50ms)
  @resets += 1
}
