// The screen on which a mountain is chosen, and its keys.
import extra/term_ui as ui
import extra/tui { Style }
import ./backspace
import ./desk { Desk }
import ./evening { play_out }
import ./game { Game }
import ./grade { Number, max_number }
import ./key_help
import ./map_view
import ./palette
import ./plan { Plan }
import ./puzzle { max_stars }
import ./quit_view
import ./report

const list_columns = 32
const max_digits = 4

pub fn show(edit state: Game) {
  draw(state, state.desk().stage.lesson)
  is_numbered = state.label() is not none
  var keys: List<(Str, Str)> = [("↑↓", "choose")]
  if is_numbered { keys.extend([("←→", "number"), ("#", "type a number")]) }
  key_help.show(keys + [("enter", "play"), ("?", "how to play"), ("q", "quit")])

  if ui.is_pressed(:up) { state.step_row(-1) }
  if ui.is_pressed(:down) { state.step_row(1) }
  if ui.is_pressed(:left) { state.step_number(-1) }
  if ui.is_pressed(:right) { state.step_number(1) }
  if is_numbered and ui.is_pressed(:char('#')) { state.screen = :asking_number("") }
  if ui.is_pressed(:enter) { state.screen = :planning }
  if ui.is_pressed(:char('q')) { quit_view.quit_or_ask(edit state) }
}

pub fn ask_for_number(edit state: Game, typed: Str) {
  draw(state, "Which number, from 1 to {max_number}? {typed}_")
  key_help.show([("0-9", "type"), ("backspace", "correct"), ("enter", "accept"), ("esc", "cancel")])

  for digit in "0123456789".chars {
    if ui.is_pressed(:char(digit)) and typed.size < max_digits {
      state.screen = :asking_number("{typed}{digit}")
    }
  }

  if backspace.is_pressed() and not typed.is_empty() {
    state.screen = :asking_number(typed[..typed.size - 1])
  }

  if ui.is_pressed(:enter) {
    if typed.to_int() is some(value) and Number.of(value) is some(number) {
      state.choose_number(number)
    }

    state.screen = :menu
  }

  if ui.is_pressed(:escape) { state.screen = :menu }
}

fn draw(state: Game, message: Str) {
  stage = state.desk().stage
  ui.column(padding: (1, 1), () => {
    ui.label("L A S T   C H A I R   D O W N", style: palette.skier, align: :center)
    ui.label("Close the mountain, and leave nobody in the wrong valley.", align: :center)
  })

  ui.row(height: :fill, () => {
    ui.column(width: :fixed(list_columns), padding: (1, 0), () => mountain_list(state))
    ui.canvas(
      (edit frame) => map_view.draw(edit frame, stage.area, play_out(stage.area, Plan.new()), 0)
    )
  })

  ui.column(height: :fixed(4), padding: (1, 1), () => ui.text(message))
}

fn mountain_list(state: Game) {
  for index, work in state.desks {
    mountain_row(work.stage.area.name, work, state.chosen == :one_of_eight(index))
  }

  for label in state.labels {
    is_chosen = state.chosen == :numbered(label.level)
    mountain_row(label.name(), state.numbered_desks.get(label), is_chosen)
  }

  ui.label("")
  ui.label("  {state.stars()} of {max_stars * state.desks.size} stars", style: palette.quiet)
}

// A numbered mountain has no desk until it has been chosen.
fn mountain_row(name: Str, work: read Desk?, is_chosen: Bool) {
  best = if work?.best is some(score) { "{score}" } else { "" }
  stars = report.stars(work?.stars() else 0)
  ui.label(
    "{if is_chosen { "▸" } else { " " }} {name.pad_end(19)} {stars} {best.pad_start(3)}",
    style: Style { reverse: is_chosen },
  )
}
