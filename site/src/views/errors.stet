// Notices that something was refused. They stay twice as long as other notices, to be read in full.
import widgets/toasts

pub fn show_error(message: Str) { toasts.show(message, kind: :error, duration: 10s) }

pub fn show_not_changed(reason: Str) { show_error("Not changed. {reason}") }
