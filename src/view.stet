// The whole screen, and the keys that go from one view to another.
import extra/term_ui as ui
import ./desk { Desk }
import ./desk_view
import ./game { Game }
import ./help_view
import ./menu_view
import ./quit_view

const min_columns = 80
const min_rows = 24

pub fn show(edit state: Game) {
  // Nothing is saved, so no screen may end the game by itself while the player has work in it.
  claim before ui.quit() {
    not (old state).has_something_to_lose()
      or ((old state).screen is :asking_to_quit(_) and ui.is_pressed(key: :char('y')) returned true)
  }

  ui.with_size((columns, rows) => {
    // The question about quitting is the only screen that fits a window of any size.
    is_too_small = columns < min_columns or rows < min_rows
    if is_too_small and state.screen is not :asking_to_quit(_) { return ask_for_room(edit state) }

    if state.screen is not :help(_) | :asking_to_quit(_) and ui.is_pressed(:char('?')) {
      state.screen = :help(state.screen)
    }

    match state.screen {
      :menu => menu_view.show(edit state)
      :asking_number(digits) => menu_view.ask_for_number(edit state, digits)
      :planning => planning(edit state)
      :known_plan(_) => known_plan(edit state)
      :help(_) => help(edit state)
      :asking_to_quit(_) => quit_view.show(edit state)
    }
  })
}

fn ask_for_room(edit state: Game) {
  ui.text("Please make the window at least {min_columns} by {min_rows}, or press q to quit.")
  if ui.is_pressed(:char('q')) { quit_view.quit_or_ask(edit state) }
}

fn help(edit state: Game) {
  help_view.show()
  if is_leaving() or ui.is_pressed(:char('?')) or ui.is_pressed(:enter) { state.uncover_screen() }
}

fn planning(edit state: Game) {
  desk_view.show(edit state.desk())
  if ui.is_pressed(:char('S')) {
    state.screen = :known_plan(Desk.with_known_plan(state.desk().stage))
  }

  if ui.is_pressed(:char('n')) { state.play_next_mountain() }
  if is_leaving() { state.screen = :menu }
}

fn known_plan(edit state: Game) {
  if edit state.screen is :known_plan(shown) { desk_view.show_known_plan(edit shown) }
  if is_leaving() or ui.is_pressed(:char('S')) { state.screen = :planning }
}

fn is_leaving() -> Bool { ui.is_pressed(:char('q')) or ui.is_pressed(:escape) }
