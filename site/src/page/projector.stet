// Runs the film in a loop.
import ../movie { end_of, lead_time }
import ./session

const seconds_a_frame = 3.2

// A home movie is a little jerky, and that's also less to paint.
const pictures_a_second = 24.0

// It starts on the first frame, which is where it stays for someone who has asked for less motion.
pub var time = 0.0
pub var is_running = not Window.matches_media("(prefers-reduced-motion: reduce)")

pub fn toggle() { @is_running = not @is_running }

task rewind {
  restart on session.reel

  @time = 0.0
}

task run_film {
  run while @is_running and session.stage == :watching

  var shown_at = await Window.next_frame()
  loop {
    now = await Window.next_frame()
    seconds = (now - shown_at) / 1000.0
    if seconds < 1.0 / pictures_a_second { continue }
    shown_at = now

    // A hidden tab gets no frames, so a long gap isn't made up for.
    @time += min(seconds, 0.25) / seconds_a_frame
    if @time > end_of(session.game.film) { @time = -lead_time }
  }
}
