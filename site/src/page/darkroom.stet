// Keeps the prints of the film that's being played.
import ../paint/prints { Prints, print_film }
import ./session

var latest: Prints? = none

// This is none for the moment between choosing a film and printing it.
pub live prints = if @latest?.reel == session.reel { @latest } else { none }

task develop {
  restart on session.reel

  @latest = print_film(session.game.film)
}
