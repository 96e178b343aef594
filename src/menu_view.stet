// The screen on which a mountain is chosen, and its keys.
import extra/term_ui as ui
import extra/tui { Style }
import ./desk { Desk }
import ./evening { play_out }
import ./game { Game }
import ./key_help
import ./map_view
import ./palette
import ./plan { Plan }
import ./puzzle { max_stars }
import ./report

const list_columns = 32

pub fn show(edit state: Game) {
  draw(state)
  if ui.is_pressed(:up) { state.choose_next(-1) }
  if ui.is_pressed(:down) { state.choose_next(1) }
  if ui.is_pressed(:left) { state.step_number(-1) }
  if ui.is_pressed(:right) { state.step_number(1) }
  if ui.is_pressed(:enter) { state.screen = :planning }
  if ui.is_pressed(:char('q')) { ui.quit() }
}

fn draw(state: Game) {
  stage = state.desk().stage
  ui.column(padding: (1, 1), () => {
    ui.label("L A S T   C H A I R   D O W N", style: palette.skier, align: :center)
    ui.label("Close the mountain, and leave nobody in the wrong valley.", align: :center)
  })

  ui.row(height: :fill, () => {
    ui.column(width: :fixed(list_columns), padding: (1, 0), () => mountain_list(state))
    ui.canvas(
      (edit frame) => map_view.draw(edit frame, stage.area, play_out(stage.area, Plan.new()), 0)
    )
  })

  ui.column(height: :fixed(4), padding: (1, 1), () => ui.text(stage.lesson))
  var keys: List<(Str, Str)> = [("↑↓", "choose")]
  if state.label() is not none { keys.push(("←→", "step the number")) }
  key_help.show(keys + [("enter", "play"), ("?", "how to play"), ("q", "quit")])
}

fn mountain_list(state: Game) {
  for index, work in state.desks {
    mountain_row(work.stage.area.name, work, index == state.chosen)
  }

  for label in state.labels {
    mountain_row(label.name(), state.numbered_desks.get(label), state.label() == label)
  }

  ui.label("")
  ui.label("  {state.stars()} of {max_stars * state.desks.size} stars", style: palette.quiet)
}

// A numbered mountain has no desk until it has been chosen.
fn mountain_row(name: Str, work: read Desk?, is_chosen: Bool) {
  best = if work?.best is some(score) { "{score}" } else { "" }
  stars = report.stars(work?.stars() else 0)
  ui.label(
    "{if is_chosen { "▸" } else { " " }} {name.pad_end(19)} {stars} {best.pad_start(3)}",
    style: Style { reverse: is_chosen },
  )
}
