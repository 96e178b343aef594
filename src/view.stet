// The whole screen, and the keys that go from one view to another.
import extra/term_ui as ui
import ./desk_view
import ./game { Game }
import ./menu_view

const min_columns = 80
const min_rows = 24

pub fn show(edit state: Game) {
  ui.with_size((columns, rows) => {
    if columns < min_columns or rows < min_rows { return ask_for_room() }
    match state.screen {
      :menu => menu_view.show(edit state)
      :planning => planning(edit state)
    }
  })
}

fn ask_for_room() {
  ui.text("Please make the window at least {min_columns} by {min_rows}, or press q to quit.")
  if ui.is_pressed(:char('q')) { ui.quit() }
}

fn planning(edit state: Game) {
  desk_view.show(edit state.desk())
  if ui.is_pressed(:char('n')) { state.choose_next(1) }
  if is_leaving() { state.screen = :menu }
}

fn is_leaving() -> Bool { ui.is_pressed(:char('q')) or ui.is_pressed(:escape) }
