// The album, which lists the films that have been begun.
import browser
import icons { Icon }
import worker
import widgets/dialog
import ../album { Leaf, films_of, leaf_of, saved_stage, stage_of }
import ../film { Film, make_film }
import ../game { Stage }
import ../progress { Progress }
import ../reels { Reel }
import ./films
import ./hands
import ./session

pub var is_open = false

pub fn open() {
  hands.cancel()
  @is_open = true
}

fn close() { @is_open = false }

// Back may bring another film, which the album would hide.
task make_way {
  restart on session.reel

  close()
}

fn play(reel: Reel) {
  close()
  films.play(reel)
}

table stage_name(stage: Stage?) -> Str {
  some(:aligning) => "Lining up"
  some(:cutting)  => "Cutting"
  some(:finished) => "Finished"
  else            => "…"
}

pub view Album() {
  var begun: List<Progress>? = none

  // The stages that the save alone doesn't tell.
  var stages = Map<Reel, Stage>()

  task read {
    restart on session.heard_shelf

    saved = films_of(session.readable_shelf())
    @begun = saved
    @stages.clear()
    for progress in saved {
      if saved_stage(progress) is not none { continue }
      stage = await worker.run(() => stage_of(progress, make_film(progress.reel))) else return
      @stages[progress.reel] = stage
    }
  }

  <dialog.Dialog class="album light" aria-label="Album" on.close={close()}>
    <header>
      <h2 tabindex="-1" autofocus>"Our picnics"</h2>
      <button class="ghost icon" aria-label="Close the album" on.click={close()}>
        <Icon name={icons.x}/>
      </button>
    </header>
    <div id="leaves">
      if @begun is some(begun) {
        if begun.is_empty() { <p class="nothing">"Nothing here yet."</p> }
        <ol>
          for progress in begun key progress.reel.seed() {
            <Entry
              progress={progress}
              stage={saved_stage(progress) else @stages.get(progress.reel)}
            />
          }
        </ol>
      }
    </div>
  </dialog.Dialog>
}

fn develop(progress: Progress) -> (Film, Leaf) {
  film = make_film(progress.reel)
  leaf = leaf_of(progress, film)
  (film, leaf)
}

// A film is only made once its entry is nearly in sight, and on another core.
view Entry(progress: Progress, stage: Stage?) {
  var is_near = false
  var leaf: Leaf? = none

  fn watch(element: HTMLElement) {
    IntersectionObserver(
      changes => @is_near = changes.last()?.is_intersecting == true,
      root: document.element("div#leaves"),
      root_margin: "300px",
    ).observe(element)
  }

  task fill_in {
    run while @is_near
    restart on progress

    saved = copy progress
    (_, developed) = await worker.run(() => develop(saved)) else develop(saved)
    @leaf = developed
  }

  <li class="entry" on.mount={watch(element)}>
    <hgroup>
      <h3><button class="link" on.click={play(progress.reel)}>{progress.reel.title()}</button></h3>
      <p class="stage">{stage_name(@leaf?.stage else stage)}</p>
      if @leaf is some(leaf) { <p class="count">{leaf.collection.count_in_words()}</p> }
    </hgroup>
  </li>
}
