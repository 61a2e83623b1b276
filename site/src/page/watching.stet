// The first screen, beside the film.
import icons { Icon }
import ./projector
import ./session

pub view Watching() {
  <section class="bench">
    <h2>"Nobody would keep still."</h2>
    <p>
      "This shaky film is the only record of the picnic, and everyone spent it running about. "
      "Line up a few frames on the bedsheet, and cut them into the portrait that nobody took."
    </p>
    <div class="actions">
      <button class="primary" on.click={session.set_watching(false)}>
        <Icon name={icons.scissors}/>"Take the frames"
      </button>
      <button class="ghost" on.click={projector.toggle()}>
        if projector.is_running {
          <Icon name={icons.pause}/>"Pause"
        } else {
          <Icon name={icons.play}/>"Play"
        }
      </button>
    </div>
  </section>
}
