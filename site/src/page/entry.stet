// One film's entry in the album, with its pictures and its empty mounts.
import browser
import worker
import ../album { Leaf, leaf_of }
import ../film { Film, make_film }
import ../game { Stage }
import ../garden { picture_bounds }
import ../paint/layers { Layers, paint_layers }
import ../paint/panorama { paint_panorama }
import ../paint/pen { fitted_pen }
import ../progress { Progress }
import ../reels { Reel }
import ../seams { Seams }
import ./darkroom

const small_sharpness = 0.5

table stage_name(stage: Stage?) -> Str {
  some(:aligning) => "Lining up"
  some(:cutting)  => "Cutting"
  some(:finished) => "Finished"
  else            => "…"
}

fn film_and_leaf(progress: Progress) -> (Film, Leaf) {
  film = make_film(progress.reel)
  leaf = leaf_of(progress, film)
  (film, leaf)
}

// What it takes to paint a film's pictures.
data Negatives { film: Frozen<Film>, layers: Layers, edition: Int }

// A film is only made once its entry is nearly in sight, and on another core. Its canvases go again
// when it's scrolled away, since a full album's would take gigabytes.
pub view Entry(progress: Progress, stage: Stage?, on.play, on.enlarge: Seams) {
  var is_near = false
  var leaf: Leaf? = none
  var negatives: Negatives? = none

  fn watch(element: HTMLElement) {
    IntersectionObserver(
      changes => @is_near = changes.last()?.is_intersecting == true,
      root: document.element("div#leaves"),
      root_margin: "300px",
    ).observe(element)
  }

  task fill_in {
    run while @is_near
    restart on progress, darkroom.edition

    saved = copy progress
    (film, filled) = await worker.run(() => film_and_leaf(saved)) else film_and_leaf(saved)
    @leaf = filled
    if @leaf?.collection.found.is_empty() == true { return }
    @negatives = Negatives {
      layers: paint_layers(film, sharpness: small_sharpness),
      film: Frozen.of(film),
      edition: darkroom.edition,
    }
  }

  task put_away {
    run while not @is_near

    @negatives = none
  }

  <li class="entry" on.mount={watch(element)}>
    <hgroup>
      <h3><button class="link" on.click={on.play()}>{progress.reel.title()}</button></h3>
      <p class="stage">{stage_name(@leaf?.stage else stage)}</p>
      if @leaf is some(leaf) { <p class="count">{leaf.collection.count_in_words()}</p> }
    </hgroup>
    <div class="mounts">
      if @leaf?.collection is some(collection) {
        for i, seams in collection.found.values() key i {
          <button
            class="plain mount"
            aria-label="Picture {i + 1} of {progress.reel.title()}"
            on.click={on.enlarge(seams)}
          >
            <Opening reel={progress.reel}>
              if @negatives is some(negatives) {
                <canvas
                  key={"{seams.list} {negatives.edition}"}
                  on.mount={paint_small(element, negatives, seams)}
                ></canvas>
              }
            </Opening>
          </button>
        }
        for _ in 0..collection.missing.size {
          <div class="mount is-empty" role="img" aria-label="Empty mount">
            <Opening reel={progress.reel}></Opening>
          </div>
        }
      } else {
        <div class="mount is-unread"><Opening reel={progress.reel}></Opening></div>
      }
    </div>
  </li>
}

// The part of a mount that has the shape of the film's pictures.
view Opening(reel: Reel, children: view()) {
  bounds = picture_bounds(reel)

  <span style.aspect-ratio="{bounds.width()} / {bounds.height()}">children()</span>
}

fn paint_small(canvas: HTMLCanvasElement, negatives: Negatives, seams: Seams) {
  pen = fitted_pen(canvas, picture_bounds(negatives.film.reel), small_sharpness)
  paint_panorama(pen, negatives.film, negatives.layers, seams, cast: 0.0)
}
