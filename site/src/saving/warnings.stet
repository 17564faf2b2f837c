// The toasts that say when a move wasn't made, wasn't saved or has been lost. Each stays until it's
// dismissed, or until the player's next move.
import widgets/toasts

table Warning | text: Str {
  not_done    | "The game was changed in another tab, so this wasn’t done."
  not_saved   | "Your changes couldn't be saved on this device."
  lost        | "This tab’s unsaved moves are lost, because another tab changed the game."
}

// Only a toast with a button can be taken away again, which is done by stopping this.
action warn(warning: Warning) {
  restart if running for warning

  _ = await toasts.show_with_button(warning.text, "OK", kind: :warning, duration: 0s)
}

pub fn move_dropped() { warn(:not_done) }

pub fn move_made(is_saved: Bool) {
  warn.stop()
  if not is_saved { warn(:not_saved) }
}

pub fn unsaved_moves_lost() {
  warn.stop_for(:not_saved)
  warn(:lost)
}
