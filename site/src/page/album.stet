// The album, which lists the films that have been begun.
import icons { Icon }
import worker
import widgets/dialog
import ../album { films_of, saved_stage, stage_of }
import ../film { make_film }
import ../game { Stage }
import ../progress { Progress }
import ../reels { Length, Reel, last_number, parse_number }
import ../seams { Seams }
import ./enlargement { Enlargement }
import ./entry { Entry }
import ./films
import ./hands
import ./saves
import ./session

pub var is_open = false

pub fn open() {
  hands.cancel()
  @is_open = true
}

fn close() { @is_open = false }

// Back may bring another film, which the album would hide.
task make_way {
  restart on session.reel

  close()
}

fn play(reel: Reel) {
  close()
  films.play(reel)
}

pub view Album() {
  var begun: List<Progress>? = none

  // The stages that the save alone doesn't tell.
  var stages = Map<Reel, Stage>()

  var enlarged: (Reel, Seams)? = none

  task read {
    restart on saves.shelf

    saved = films_of(saves.latest_shelf())
    @begun = saved
    @stages.clear()
    for progress in saved {
      if saved_stage(progress) is not none { continue }
      stage = await worker.run(() => stage_of(progress, make_film(progress.reel))) else return
      @stages[progress.reel] = stage
    }
  }

  <dialog.Dialog class="album light" aria-label="Album" on.close={close()}>
    <header>
      <h2 tabindex="-1" autofocus>"Our picnics"</h2>
      <FilmFinder/>
      <button class="ghost icon" aria-label="Close the album" on.click={close()}>
        <Icon name={icons.x}/>
      </button>
    </header>
    <div id="leaves">
      if @begun is some(begun) {
        if begun.is_empty() { <p class="nothing">"Nothing here yet."</p> }
        <ol>
          for progress in begun key progress.reel.seed() {
            <Entry
              progress={progress}
              stage={saved_stage(progress) else @stages.get(progress.reel)}
              on.play={play(progress.reel)}
              on.enlarge={@enlarged = (progress.reel, copy value)}
            />
          }
        </ol>
      }
    </div>
  </dialog.Dialog>
  if @enlarged is some((reel, seams)) {
    <Enlargement
      reel={reel}
      seams={seams}
      saved={@begun?.first_where(it => it.reel == reel)}
      on.close={@enlarged = none}
    />
  }
}

view FilmFinder() {
  var length = session.reel.length
  var typed = ""
  var is_refused = false

  fn submit() {
    number = parse_number(@typed)
    @is_refused = number is none
    if number is some(it) { play(Reel { length: @length, number: it }) }
  }

  <form aria-label="Open any film" on.submit={submit()}>
    <select aria-label="Length" value={edit @length}>
      for choice in Length.all {
        <option value={choice.name}>{choice.title}</option>
      }
    </select>
    <input
      aria-label="Number"
      placeholder="Number"
      inputmode="numeric"
      autocomplete="off"
      aria-invalid={@is_refused}
      value={edit @typed}
      on.input={@is_refused = false}
    />
    <button>"Open"</button>
    if @is_refused { <p role="alert">"Films are numbered 1 to {last_number}."</p> }
  </form>
}
