import widgets/toasts
import ./page/aligning { Aligning }
import ./page/cutting { Cutting }
import ./page/finished { Finished }
import ./page/header { Header }
import ./page/keys
import ./page/session
import ./page/sheet { Wall }
import ./page/sound { BrowserSpeaker, Speaker }
import ./page/watching { Watching }

with Speaker = BrowserSpeaker {}

view Page() {
  <div class="room dark stage-{session.stage.name}" on.keydown={keys.press(event)}>
    <Header/>
    <main tabindex="-1">
      <Wall/>
      match session.stage {
        :watching => <Watching/>
        :aligning => <Aligning/>
        :cutting => <Cutting/>
        :finished => <Finished/>
      }
    </main>
    <toasts.ToastList/>
  </div>
}
