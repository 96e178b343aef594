// The screen on which a plan is made, and its keys.
import extra/term_ui as ui
import extra/tui { Frame, Run, Style }
import ./backspace
import ./desk { Desk }
import ./evening { Evening }
import ./key_help
import ./lanes_view
import ./map_view
import ./mountain { clock_time, minutes_per_tick }
import ./palette
import ./report

const job_list_columns = 35
const playing_pace = 450ms

pub fn show(edit work: Desk) {
  draw(work, work.stage.area.name)
  key_help.show([
    ("a b… 1 2…", "place job"),
    ("↑↓←→", "select"),
    ("[ ]", "reorder"),
    ("+ -", "delay"),
    ("x", "remove"),
    ("u", "undo"),
  ])
  key_help.show([
    (", .", "step"),
    ("space", "play"),
    ("enter", "outcome"),
    ("H", "hint"),
    ("S", "solution"),
    ("n", "next"),
    ("?", "help"),
    ("q", "menu"),
  ])

  handle_edits(edit work)
  handle_cursor(edit work)
  handle_clock(edit work)
}

pub fn show_known_plan(edit work: Desk) {
  draw(work, "{work.stage.area.name}: a known winning plan")
  ui.label(" This isn't your plan, so it can't be changed, and it earns no stars.")
  key_help.show([
    ("↑↓←→", "select"),
    (", .", "step"),
    ("space", "play"),
    ("q", "back to your plan"),
  ])
  handle_cursor(edit work)
  handle_clock(edit work)
}

fn draw(work: Desk, title: Str) {
  played = work.evening()
  heading(work, title)
  ui.row(height: :fill, () => {
    ui.canvas((edit frame) => map_view.draw(edit frame, work.stage.area, played, work.clock))
    ui.canvas(
      width: :fixed(job_list_columns),
      (edit frame) => draw_job_list(edit frame, work, played),
    )
  })

  lane_rows = lanes_view.ruler_rows + work.stage.area.patrollers.size
  ui.canvas(height: :fixed(lane_rows), (edit frame) => lanes_view.draw(edit frame, work, played))
  ui.column(height: :fixed(2), padding: (1, 0), () => status(work, played))
}

fn heading(work: Desk, title: Str) {
  area = work.stage.area
  best = if work.best is some(score) { "best {score} {report.stars(work.stars())}  " } else { "" }

  ui.row(() => {
    ui.label(" {title}", style: palette.strong)
    ui.spacer()
    ui.label("{best}par {work.stage.par}  dusk {clock_time(area.dusk)} ")
  })
}

fn draw_job_list(edit frame: Frame, work: Desk, played: Evening) {
  area = work.stage.area
  for index, route in area.routes {
    job = work.plan.job_for(index)
    style = Style { reverse: job is not none and job == work.selected() }
    minutes = "{route.ticks * minutes_per_tick}".pad_start(2)
    initial = if job is some(placed) { area.patrollers[placed.lane].initial() } else { " " }
    is_occupied = played.snapshots[work.clock].is_occupied(index)
    frame.put_row(1, index, [
      if is_occupied {
        Run { text: "●", style: palette.skier }
      } else {
        Run { text: "○", style: palette.quiet }
      },
      Run { text: " {area.key(index)} ", style: palette.key },
      Run { text: route.name.pad_end(12), style },
      Run { text: " {route.kind.label.pad_end(4)} {minutes}m ", style: palette.quiet },
      Run { text: initial },
      Run {
        text: if route.shadow is some(falls) { " ◐{clock_time(falls)}" } else { "" },
        style: palette.shadow,
      },
    ])
  }
}

fn status(work: Desk, played: Evening) {
  if work.plan.jobs.is_empty() { return ui.text(work.stage.lesson) }
  ui.styled_text([report.verdict(work.stage, work.plan, played)], wraps: false)
  news = report.patrol_news(work.stage.area, played, work.clock)
  ui.styled_text(
    [Run { text: "▼ {clock_time(work.clock)} ", style: palette.skier }, Run { text: news }],
    wraps: false,
  )
}

fn handle_edits(edit work: Desk) {
  for route in 0..work.stage.area.routes.size {
    if ui.is_pressed(:char(work.stage.area.key(route))) { work.place(route) }
  }

  if ui.is_pressed(:char('[')) { work.reorder(-1) }
  if ui.is_pressed(:char(']')) { work.reorder(1) }
  if ui.is_pressed(:char('+')) or ui.is_pressed(:char('=')) { work.change_wait(1) }
  if ui.is_pressed(:char('-')) { work.change_wait(-1) }
  if ui.is_pressed(:char('x')) or backspace.is_pressed() or ui.is_pressed(:delete) { work.remove() }

  if ui.is_pressed(:char('H')) { work.hint() }
  if ui.is_pressed(:char('X')) { work.clear() }
  if ui.is_pressed(:char('u')) { work.undo() }
}

fn handle_cursor(edit work: Desk) {
  if ui.is_pressed(:up) { work.change_lane(-1) }
  if ui.is_pressed(:down) { work.change_lane(1) }
  if ui.is_pressed(:left) { work.move_cursor(-1) }
  if ui.is_pressed(:right) { work.move_cursor(1) }
}

fn handle_clock(edit work: Desk) {
  if ui.is_pressed(:char(',')) { work.step_clock(-1) }
  if ui.is_pressed(:char('.')) { work.step_clock(1) }
  if ui.is_pressed(:enter) { work.go_to_outcome() }
  if ui.is_pressed(:char(' ')) { work.play_or_pause() }
  if work.is_playing() and ui.every("play", playing_pace) { work.play_one_tick() }
}
