// The whole screen.
import extra/term_ui as ui
import ./desk { Desk }
import ./desk_view

pub fn show(edit work: Desk) {
  desk_view.show(edit work)
  if ui.is_pressed(:char('q')) { ui.quit() }
}
