// Tells the player of trouble with the save.
import widgets/toasts

pub fn warn_of_damage() {
  toasts.show("Some saved work couldn't be read.", kind: :warning, duration: 0s)
}

// The notice of a failure stays until it's dismissed, or a later save works.
pub fn report_save(is_saved: Bool) {
  if is_saved { report_failure.stop() } else { report_failure() }
}

// Only a toast that has a button can be taken down again, by stopping this.
action report_failure() {
  skip if running

  message = "Your changes couldn't be saved on this device."
  _ = await toasts.show_with_button(message, "OK", kind: :error, duration: 0s)
}
