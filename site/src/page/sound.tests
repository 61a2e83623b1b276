import test_tabs
import ./player { start_aligning }

data QuietSpeaker {}

QuietSpeaker is Speaker {
  fn play(self, _frequency: F64, _delay: F64, _seconds: F64) {}
}

with test_tabs, Speaker = QuietSpeaker {}

test "a pin has two notes and the finish has five, unless the page is muted" {
  set_time_limit(5m)
  is_silenced = each(false, true)
  player = start_aligning()
  if is_silenced { player.tab.click("Mute") }
  player.pin(0)
  expect Speaker.play.calls.size == if is_silenced { 0 } else { 2 }
  player.pin(2)
  player.solve()
  expect player.heading() == "Everyone, just once."
  expect Speaker.play.calls.size == if is_silenced { 0 } else { 9 }
}
