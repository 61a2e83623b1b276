// The bar along the top.
import icons { Icon }
import ../game { Stage }
import ./album { Album }
import ./films
import ./hands
import ./help { Help }
import ./session
import ./sound

table step_name(stage: Stage) -> Str {
  :watching => "Watch"
  :aligning => "Line up"
  :cutting  => "Cut"
  :finished => "Keep"
}

fn watch_again() {
  hands.cancel()
  session.set_watching(true)
}

pub view Header() {
  var is_helping = false

  <header>
    <h1>"Everyone in One Picture"</h1>
    <ol class="steps" aria-label="Steps">
      for stage in Stage.all {
        <li aria-current={if stage == session.stage { "step" } else { "false" }}>
          {step_name(stage)}
        </li>
      }
    </ol>
    <div class="actions">
      if session.stage != :watching {
        <button class="ghost" aria-label="Watch again" on.click={watch_again()}>
          <Icon name={icons.projector}/><span class="wide-only">"Watch again"</span>
        </button>
      }
      <button
        class="ghost"
        aria-label="New film"
        on.click={films.play_another(session.reel.length)}
      >
        <Icon name={icons.film}/><span class="wide-only">"New film"</span>
      </button>
      <button class="ghost" aria-label="Album" on.click={album.open()}>
        <Icon name={icons.book_image}/><span class="wide-only">"Album"</span>
      </button>
      <button
        class="ghost icon"
        aria-label="Mute"
        aria-pressed={sound.is_muted}
        on.click={sound.toggle()}
      >
        <Icon name={if sound.is_muted { icons.volume_x } else { icons.volume_2 }}/>
      </button>
      <button class="ghost icon" aria-label="How to play" on.click={@is_helping = true}>
        <Icon name={icons.circle_question_mark}/>
      </button>
    </div>
  </header>
  if album.is_open { <Album/> }
  if @is_helping { <Help on.close={@is_helping = false}/> }
}
