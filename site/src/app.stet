import icons { Icon }
import ./page/projector
import ./page/sheet { Sheet }

view Page() {
  <div class="room dark watching">
    <header><h1>"Everyone in One Picture"</h1></header>
    <main>
      <Sheet/>
      <section class="bench">
        <h2>"Nobody would keep still."</h2>
        <p>
          "This shaky film is the only record of the picnic, and everyone spent it running about. Line up a few frames on the bedsheet, and cut them into the portrait that nobody took."
        </p>
        <div class="actions">
          <button on.click={projector.toggle()}>
            if projector.is_running {
              <Icon name={icons.pause}/>"Pause"
            } else {
              <Icon name={icons.play}/>"Play"
            }
          </button>
        </div>
      </section>
    </main>
  </div>
}
