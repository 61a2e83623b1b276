// A few notes, for a pin going in and for the picture coming together.
import browser
import storage

live muted = storage.slot("muted", false)

pub live is_muted = @muted.value

// A browser allows sound only after a click or a key press, so this is made for the first note.
var audio: AudioContext? = none

pub fn toggle() { @muted.set(not @is_muted) }

pub fn play_pin() {
  play_note(392.0, 0.0, 0.12)
  play_note(587.3, 0.06, 0.3)
}

pub fn play_finish() {
  for i, frequency in [392.0, 493.9, 587.3, 784.0, 987.8] {
    play_note(frequency, 0.11 * F64(i), 1.3)
  }
}

fn play_note(frequency: F64, delay: F64, seconds: F64) {
  if @is_muted { return }
  Speaker.play(frequency, delay, seconds)
}

// A test can't hear the browser, so it listens here.
pub port Speaker {
  play(frequency: F64, delay: F64, seconds: F64)
}

pub data BrowserSpeaker {}

pub BrowserSpeaker is Speaker {
  fn play(self, frequency: F64, delay: F64, seconds: F64) { start_tone(frequency, delay, seconds) }
}

fn start_tone(frequency: F64, delay: F64, seconds: F64) {
  if @audio is none and window.supports("AudioContext") { @audio = AudioContext() }
  context = @audio else return
  start = context.current_time + delay
  tone = OscillatorNode(context, frequency: frequency, type: :triangle)
  volume = GainNode(context)
  volume.gain.set_value_at_time(0.12, start)
  volume.gain.exponential_ramp_to_value_at_time(0.001, start + seconds)
  tone.connect(volume)
  volume.connect(context.destination)
  tone.start(start)
  tone.stop(start + seconds)
}
