// One film's entry in the album, with its pictures and its empty mounts.
import browser
import worker
import ../album { Leaf, leaf_of }
import ../collection { Collection }
import ../film { Film, make_film }
import ../game { Stage }
import ../garden { picture_bounds }
import ../paint/layers { Layers }
import ../paint/panorama { paint_panorama }
import ../paint/pen { fitted_pen }
import ../progress { Progress }
import ../reels { Reel }
import ../seams { Seams }
import ./darkroom { Canvas }

const small_sharpness = 0.5

table stage_name(stage: Stage?) -> Str {
  some(:aligning) => "Lining up"
  some(:cutting)  => "Cutting"
  some(:finished) => "Finished"
  else            => "…"
}

fn film_and_leaf(progress: Progress) -> (Film, Leaf) {
  film = make_film(progress.reel)
  leaf = leaf_of(progress, film)
  (film, leaf)
}

// A film is only made once its entry is nearly in sight, and on another core. Its canvases go again
// when it's scrolled away, since a full album's would take gigabytes.
pub view Entry(progress: Progress, stage: Stage?, on.play, on.enlarge: Seams) {
  var is_near = false
  var leaf: Leaf? = none

  // The film, while it has pictures to paint.
  var pictured: Frozen<Film>? = none

  fn watch(element: HTMLElement) {
    IntersectionObserver(
      changes => @is_near = changes.last()?.is_intersecting == true,
      root: document.element("div#leaves"),
      root_margin: "300px",
    ).observe(element)
  }

  task fill_in {
    run while @is_near
    restart on progress

    saved = copy progress
    (film, filled) = await worker.run(() => film_and_leaf(saved)) else film_and_leaf(saved)
    @leaf = filled
    if @leaf?.collection.found.is_empty() == false { @pictured = Frozen.of(film) }
  }

  task put_away {
    run while not @is_near

    @pictured = none
  }

  <li class="entry" on.mount={watch(element)}>
    <hgroup>
      <h3><button class="link" on.click={on.play()}>{progress.reel.title()}</button></h3>
      <p class="stage">{stage_name(@leaf?.stage else stage)}</p>
      if @leaf is some(leaf) { <p class="count">{leaf.collection.count_in_words()}</p> }
    </hgroup>
    <div class="mounts">
      if @leaf?.collection is some(collection) {
        <Mounts
          reel={progress.reel}
          collection={collection}
          pictured={@pictured}
          on.enlarge={on.enlarge(value)}
        />
      } else {
        <div class="mount is-unread"><Opening reel={progress.reel}></Opening></div>
      }
    </div>
  </li>
}

view Mounts(reel: Reel, collection: Collection, pictured: Frozen<Film>?, on.enlarge: Seams) {
  live small = darkroom.layers_of(pictured, small_sharpness)

  for i, seams in collection.found.values() key i {
    <button
      class="plain mount"
      aria-label="Picture {i + 1} of {reel.title()}"
      on.click={on.enlarge(seams)}
    >
      <Opening reel={reel}>
        if pictured is some(film) and @small.layers is some(layers) {
          <Canvas key={"{seams.list}"} on.paint={paint_small(value, film, layers, seams)}/>
        }
      </Opening>
    </button>
  }
  for _ in 0..collection.missing.size {
    <div class="mount is-empty" role="img" aria-label="Empty mount">
      <Opening reel={reel}></Opening>
    </div>
  }
}

// The part of a mount that has the shape of the film's pictures.
view Opening(reel: Reel, children: view()) {
  bounds = picture_bounds(reel)

  <span style.aspect-ratio="{bounds.width()} / {bounds.height()}">children()</span>
}

fn paint_small(canvas: HTMLCanvasElement, film: Film, layers: Layers, seams: Seams) {
  pen = fitted_pen(canvas, picture_bounds(film.reel), small_sharpness)
  paint_panorama(pen, film, layers, seams, cast: 0.0)
}
