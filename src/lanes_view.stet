// Draws the plan as a lane for each patroller, under a ruler of the time.
import extra/tui { Color, Frame, Style }
import ./desk { Desk }
import ./evening { Evening }
import ./mountain { Mountain, clock_time, minutes_per_tick }
import ./palette
import ./patrol { Leg, Shift }
import ./plan { Job }

pub const ruler_rows = 2
const name_columns = 6
const ticks_after_dusk = 2

// What becomes of a bar's text if the window's edge cuts it off.
type Overflow = clip | ellipsis

// A piece of a lane, with its column counted from the first tick. `job` is its route, if it's a
// job.
type Bar { column: Int, text: Text, style: Style, job: Size? = none, overflow: Overflow = :clip }

pub fn draw(edit frame: Frame, work: Desk, played: Evening) {
  area = work.stage.area
  selected = work.selected()?.route
  tick_width = max((frame.columns - name_columns) / (area.dusk + ticks_after_dusk), 2)
  lanes = played.schedule.shifts.map(shift => bars(area, shift, tick_width, selected))

  // A plan that runs far past dusk scrolls, to keep the selected job in sight until the player
  // turns to the clock.
  var left = name_columns
  for bar in lanes[work.cursor.lane] {
    if work.is_following_cursor() and bar.job is not none and bar.job == selected {
      left = min(left, frame.columns - bar.column - bar.text.char_count())
    }
  }

  draw_ruler(edit frame, area, left, tick_width)
  if played.verdict is :lost(tick, trouble)
      and trouble is not :unfinished(_)
      and not work.plan.jobs.is_empty() {
    frame.put(left + tick * tick_width, 1, "!", palette.alarm)
  }

  frame.put(left + work.clock * tick_width, 1, "▼", palette.skier)
  for lane, pieces in lanes {
    row = ruler_rows + lane
    frame.put(left + area.dusk * tick_width, row, "│", palette.quiet)
    for bar in pieces { put_bar(edit frame, left + bar.column, row, bar) }

    is_current = lane == work.cursor.lane
    name = "{if is_current { "▸" } else { " " }}{area.patrollers[lane].name}"
    style = Style { bold: is_current, reverse: is_current and selected is none }
    frame.put(0, row, name.pad_end(name_columns), style)
  }
}

fn draw_ruler(edit frame: Frame, area: Mountain, left: Int, tick_width: Int) {
  dusk_column = left + area.dusk * tick_width
  ticks_per_label = if tick_width >= 7 { 1 } else if tick_width >= 4 { 2 } else { 3 }
  frame.put(left, 1, "─".repeat(dusk_column - left) + "┐", palette.quiet)
  for tick in 0..area.dusk by ticks_per_label {
    column = left + tick * tick_width
    frame.put(column, 1, "┴", palette.quiet)
    if column + 5 < dusk_column {
      put_time(edit frame, column - 2, clock_time(tick), palette.quiet)
    }
  }

  put_time(edit frame, dusk_column - 1, "dusk", palette.shadow)
  for index, route in area.routes {
    if route.shadow is some(falls) {
      frame.put(left + falls * tick_width, 1, "◐{area.key(index)}", palette.shadow)
    }
  }
}

// Part of a time could be misread, so one that has scrolled past the edge is left out.
fn put_time(edit frame: Frame, column: Int, time: Str, style: Style) {
  if column >= 0 { frame.put(column, 0, time, style) }
}

fn put_bar(edit frame: Frame, column: Int, row: Int, bar: Bar) {
  room = Size.of(frame.columns - column) else return
  text = if bar.overflow is :ellipsis { tui.truncate(bar.text, room) } else { bar.text }
  frame.put(column, row, text, bar.style)
}

fn bars(area: Mountain, shift: Shift, tick_width: Int, selected: Size?) -> List<Bar> {
  var pieces = shift.legs.map(leg => leg_bar(area, leg, tick_width, selected))
  column = shift.end * tick_width
  pieces.push(
    if shift.progress is :home {
      Bar { column, text: "⌂", style: Style {} }
    } else {
      Bar { column, text: "✗", style: palette.alarm }
    }
  )

  var next = column + 2
  for job in shift.jobs_left {
    bar = unreached_bar(area, job, next, selected)
    next += bar.text.char_count()
    pieces.push(bar)
  }

  pieces
}

fn leg_bar(area: Mountain, leg: Leg, tick_width: Int, selected: Size?) -> Bar {
  column = leg.start * tick_width
  width = (leg.end - leg.start) * tick_width
  is_run = area.routes[leg.route].kind.is_run
  match leg.activity {
    :wait => Bar {
      column,
      text: "·".pad_end(tick_width).repeat(leg.end - leg.start),
      style: Style {},
    }
    :travel => Bar {
      column,
      text: "{if is_run { "↘" } else { "↗" }}{"╌".repeat(width - 1)}",
      style: palette.quiet,
    }
    :close => {
      is_selected = selected == leg.route
      short = job_label(area, leg.route, is_selected)
      long = "{short} {area.routes[leg.route].name}"
      Bar {
        column,
        text: (if long.char_count() <= width { long } else { short }).pad_end(width),
        style: job_style(if is_run { palette.run_job } else { palette.lift_job }, is_selected),
        job: leg.route,
      }
    }
  }
}

// A job that a stuck patroller never reaches takes no time, so its delay is written out. If that
// were clipped, b+15 would read as b+1 or b.
fn unreached_bar(area: Mountain, job: Job, column: Int, selected: Size?) -> Bar {
  is_selected = selected == job.route
  label = job_label(area, job.route, is_selected)
  Bar {
    column,
    text: if job.wait > 0 { "{label}+{job.wait * minutes_per_tick}" } else { label },
    style: job_style(palette.unreached_job, is_selected),
    job: job.route,
    overflow: if job.wait > 0 { :ellipsis } else { :clip },
  }
}

fn job_label(area: Mountain, route: Size, is_selected: Bool) -> Text {
  "{if is_selected { "▸" } else { "▏" }}{area.key(route)}"
}

fn job_style(color: Color, is_selected: Bool) -> Style {
  Style { color: if is_selected { :usual } else { color }, bold: is_selected, reverse: true }
}
