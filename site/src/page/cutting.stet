// The bench while the seams are being cut.
import ./session

pub view Cutting() {
  <section class="bench">
    <hgroup>
      <h2>"Cut the seams"</h2>
      <p role="status">
        "Drag the knots to choose which moment shows where, until everyone is in the picture once, and whole."
      </p>
    </hgroup>
  </section>
}
