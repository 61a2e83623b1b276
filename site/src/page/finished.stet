// The bench once the picture is finished.
import browser
import icons { Icon }
import widgets/toasts
import ../game { Game }
import ../paint/layers { Layers }
import ../paint/pen { full_sharpness, new_layer }
import ../paint/portrait { mount_bounds, paint_portrait }
import ../reels { Length }
import ../roll_call { from_left_to_right }
import ../stamp { Stamp }
import ./darkroom
import ./films
import ./session

action save_picture(game: Game, layers: Layers, stamp: Stamp) {
  skip if running

  reel = game.film.reel
  portrait = new_layer(
    mount_bounds(reel),
    full_sharpness,
    pen => paint_portrait(pen, game, layers, stamp, 1.0),
  )
  png = await portrait.canvas.blob("image/png")

  // Each of these is painted only once, so paint that's there now was there for the file.
  if png is some(blob) and not portrait.is_wiped() and not layers.stills.any(it => it.is_wiped()) {
    Files.download(File([blob], stamp.file_name(), type: "image/png"))
  } else {
    toasts.show("This browser couldn't make the picture into a file.", kind: :error)
  }
}

pub view SaveButton(game: Game, layers: Layers?, stamp: Stamp) {
  <button
    class="primary"
    disabled={save_picture.running}
    on.click={if layers is some(it) { save_picture(game, it, stamp) }}
  >
    <Icon name={icons.download}/>"Save the picture"
  </button>
}

pub view Finished() {
  <section class="bench">
    <hgroup role="status">
      <h2>"Everyone, just once."</h2>
      <p>"It never happened, and here's the proof."</p>
      <p class="count">{session.collection.count_in_words()}</p>
      <p class="sr-only">{from_left_to_right(session.game)}</p>
    </hgroup>
    <div class="actions">
      if session.stamp is some(stamp) {
        <SaveButton game={session.game} layers={darkroom.layers} stamp={stamp}/>
      }
      if not session.collection.missing.is_empty() {
        <button on.click={session.find_another()}><Icon name={icons.search}/>"Find another"</button>
      }
      <button on.click={films.play_another(session.reel.length)}>
        <Icon name={icons.film}/>"Another film"
      </button>
      if Length.all.get(Int(session.reel.length) + 1) is some(longer) {
        <button on.click={films.play_another(longer)}>
          <Icon name={icons.users}/>"A bigger family"
        </button>
      }
      <button class="ghost" on.click={films.copy_link()}>
        <Icon name={icons.link}/>"Copy link"
      </button>
      <button class="ghost" on.click={session.straighten()}>
        <Icon name={icons.scissors}/>"Cut it again"
      </button>
    </div>
  </section>
}
