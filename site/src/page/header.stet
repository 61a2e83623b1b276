// The bar along the top.
import icons { Icon }
import ../game { Stage }
import ./films
import ./hands
import ./session

table step_name(stage: Stage) -> Str {
  :watching => "Watch"
  :aligning => "Line up"
  :cutting  => "Cut"
  :finished => "Keep"
}

fn watch_again() {
  hands.cancel()
  session.set_watching(true)
}

pub view Header() {
  <header>
    <h1>"Everyone in One Picture"</h1>
    <ol class="steps" aria-label="Steps">
      for stage in Stage.all {
        <li aria-current={if stage == session.stage { "step" } else { "false" }}>
          {step_name(stage)}
        </li>
      }
    </ol>
    <div class="actions">
      if session.stage != :watching {
        <button class="ghost" aria-label="Watch again" on.click={watch_again()}>
          <Icon name={icons.projector}/><span class="wide-only">"Watch again"</span>
        </button>
      }
      <button
        class="ghost"
        aria-label="New film"
        on.click={films.play_another(session.reel.length)}
      >
        <Icon name={icons.film}/><span class="wide-only">"New film"</span>
      </button>
    </div>
  </header>
}
