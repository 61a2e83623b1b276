// A picture from the album, shown large. It has a game of its own, so looking changes nothing.
import browser
import icons { Icon }
import extra/zoomable { Zoomable }
import widgets/dialog
import ../film { make_film }
import ../game { Game }
import ../paint/layers { Layers, paint_layers }
import ../paint/pen { fitted_pen, full_sharpness }
import ../paint/portrait { mount_bounds, paint_portrait }
import ../pictures { Pictures }
import ../progress { Progress }
import ../reels { Reel }
import ../roll_call { from_left_to_right }
import ../seams { Seams }
import ../stamp { stamp_of }
import ./darkroom { Canvas }
import ./finished { SaveButton }

fn game_of(reel: Reel, seams: Seams) -> Game {
  var game = Game(make_film(reel))
  game.set_seams(seams)
  game
}

// `saved` is what the album has of the film, which may change while this is open.
pub view Enlargement(reel: Reel, seams: Seams, saved: Progress?, on.close) {
  var game = game_of(reel, seams)
  var layers: Layers? = none
  live stamp = stamp_of(@game, saved?.found_in(@game.film) else Pictures())

  fn paint(canvas: HTMLCanvasElement) {
    fresh = paint_layers(@game.film)
    paint_portrait(
      fitted_pen(canvas, mount_bounds(reel), full_sharpness),
      @game,
      fresh,
      @stamp,
      1.0,
    )
    @layers = fresh
  }

  <dialog.Dialog class="enlargement" aria-label="A picture of {reel.title()}" on.close={on.close()}>
    <header>
      <h2 tabindex="-1" autofocus>{reel.title()}</h2>
      <button class="ghost icon" aria-label="Back to the album" on.click={on.close()}>
        <Icon name={icons.x}/>
      </button>
    </header>
    <Zoomable label="The picture" most={4.0} fills={true}>
      <Canvas
        key={@stamp.number}
        role="img"
        aria-label="The finished portrait, with everyone in it once, stamped {@stamp.words()}"
        on.paint={paint(value)}
      />
    </Zoomable>
    <div class="caption">
      <p>{from_left_to_right(@game)}</p>
      <SaveButton game={@game} layers={@layers} stamp={@stamp}/>
    </div>
  </dialog.Dialog>
}
