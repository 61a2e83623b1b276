// The first screen, beside the film.
import icons { Icon }
import ../reels { Length }
import ./films
import ./projector
import ./session

pub view Watching() {
  <section class="bench">
    <h2>"Nobody would keep still."</h2>
    <p>
      "This shaky film is the only record of the picnic, and everyone spent it running about. "
      "Line up a few frames on the bedsheet, and cut them into the portrait that nobody took."
    </p>
    <div class="actions">
      <button class="primary" on.click={session.set_watching(false)}>
        <Icon name={icons.scissors}/>
        if session.game.is_begun() { "Back to the sheet" } else { "Take the frames" }
      </button>
      <button class="ghost" on.click={projector.toggle()}>
        if projector.is_running {
          <Icon name={icons.pause}/>"Pause"
        } else {
          <Icon name={icons.play}/>"Play"
        }
      </button>
    </div>
    <LengthPicker/>
  </section>
}

view LengthPicker() {
  live reel = session.reel

  <div class="lengths">
    <div class="segmented" role="group" aria-label="Length of film">
      for length in Length.all {
        <button
          aria-pressed={length == @reel.length}
          on.click={if length != @reel.length { films.play_another(length) }}
        >
          {length.title}
        </button>
      }
    </div>
    <p class="label">
      "Film no. {@reel.number} has {@reel.length.frame_count} frames and {@reel.family_size()} relatives."
    </p>
  </div>
}
