// The rules and the controls, in a dialog.
import widgets/dialog
import widgets/shortcuts
import ./keys

pub view Help(on.close) {
  <dialog.Dialog class="help" aria-label="How to play" on.close={on.close()}>
    <h2 tabindex="-1" autofocus>"How to play"</h2>
    <h3>"Line up"</h3>
    <p>
      "Take a frame from the strip. Drag it over a pinned one, and turn it by a corner, the slider or the wheel. "
      "When the fence and the trees match, let go and it's pinned."
    </p>
    <h3>"Cut"</h3>
    <p>
      "Where two frames overlap, a seam decides which one shows. Drag a knot sideways to bend it, or sweep up and down to take the next knots along. "
      "Whoever the seam hides shows faintly while you touch it. Press a name to find that person in every frame."
    </p>
    <p>
      "The picture is finished when everyone is in it exactly once, and whole. Only what's visible counts, down to a spare elbow. "
      "Every film can be finished, but never with seams that all run straight down."
    </p>
    <p>
      "Many films have several pictures, which take somebody from a different frame. Hints lead to one that you haven't found, "
      "and a knot that's let go beside their dashes lands on them."
    </p>
    <h3>"Keys"</h3>
    <p>
      "Tab reaches each seam. Up and down choose a knot, and left and right move it, farther with Shift. "
      "Comma and period move it by a hair."
    </p>
    <shortcuts.Sheet commands={keys.all_commands()}/>
    <footer><button class="primary" on.click={on.close()}>"Got it"</button></footer>
  </dialog.Dialog>
}
