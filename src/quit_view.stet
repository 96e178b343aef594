// Quitting, and the question that comes first if it would lose anything.
import extra/term_ui as ui
import ./game { Game }
import ./key_help
import ./palette

pub fn quit_or_ask(edit state: Game) {
  if state.has_something_to_lose() {
    state.screen = :asking_to_quit(state.screen)
  } else {
    ui.quit()
  }
}

// The window may be of any size, so this has no border, and its lines wrap.
pub fn show(edit state: Game) {
  ui.spacer()
  ui.text("Quit, and lose your plans and stars?", style: palette.strong, align: :center)
  ui.styled_text(key_help.runs([("y", "quit"), ("n q esc", "go back")]), align: :center)
  ui.spacer()

  if ui.is_pressed(:char('y')) { ui.quit() }
  if ui.is_pressed(:char('n')) or ui.is_pressed(:char('q')) or ui.is_pressed(:escape) {
    state.uncover_screen()
  }
}
