// Tells the player of saved work that can't be read.
import widgets/toasts

// A warning stays until it's dismissed.
pub fn warn(message: Str) { toasts.show(message, kind: :warning, duration: 0s) }
