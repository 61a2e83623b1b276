// Keeps the prints of the film that's being played, and makes them again if they're wiped.
import browser
import ../paint/prints { Prints, print_film }
import ./session

var latest: Prints? = none

// This is none for the moment between choosing a film and printing it.
pub live prints = if @latest?.reel == session.reel { @latest } else { none }

// This goes up with each new set of prints. A reset of the browser's graphics wipes every canvas,
// so one that's only painted as it appears needs this in its key.
pub var edition = 0

var resets = 0

task develop {
  restart on session.reel, @resets

  fresh = print_film(session.game.film)
  @latest = copy fresh
  @edition += 1

  // A print isn't in the document, so it's heard apart from the canvases that are.
  document.on_contextrestored(_ => count_reset(), capture: true)
  await fresh.garden.canvas.next_contextrestored()
  count_reset()
}

// Each canvas comes back by itself, so this waits for the last of them.
action count_reset() {
  restart if running

  await sleep(50ms)
  @resets += 1
}
