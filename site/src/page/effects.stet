// Short animations, which play when something has been achieved.
import ../geometry { ease }
import ./session

// The frame that has just been pinned, and how brightly it's lit.
pub var flashed_frame = 0
pub var flash_strength = 0.0

// How far the finished picture has turned into a print, from 0 to 1.
pub var developed = 0.0

pub action flash(frame: Int) {
  restart if running

  @flashed_frame = frame
  @flash_strength = 1.0
  start = await Window.next_frame()
  while @flash_strength > 0.0 {
    now = await Window.next_frame()
    @flash_strength = 1.0 - ease((now - start) / 450.0)
  }
}

task develop {
  restart on session.stage

  @developed = 0.0
  if session.stage != :finished { return }
  start = await Window.next_frame()
  while @developed < 1.0 {
    now = await Window.next_frame()
    @developed = ease((now - start) / 1400.0)
  }
}
