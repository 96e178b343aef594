// The Backspace key, which some terminals send as Ctrl-H.
import extra/term_ui as ui

pub fn is_pressed() -> Bool {
  ui.is_pressed(:backspace) or ui.is_pressed(:char('h'), mods: :ctrl)
}
