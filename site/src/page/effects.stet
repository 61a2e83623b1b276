// Short animations, which play when something has been achieved.

// The frame that has just been pinned, and how brightly it's lit.
pub var flashed_frame = 0
pub var flash_strength = 0.0

pub action flash(frame: Int) {
  restart if running

  @flashed_frame = frame
  @flash_strength = 1.0
  start = await Window.next_frame()
  while @flash_strength > 0.0 {
    now = await Window.next_frame()
    @flash_strength = max(0.0, 1.0 - (now - start) / 450.0)
  }
}
