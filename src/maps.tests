// The sizes of the map, a way to draw it, and what has to be true of any mountain's.
import extra/tui { Frame }
import ./chart { Chart }
import ./dots { Cell }
import ./evening { Evening }
import ./map_view
import ./mountain { Mountain }

// No map is smaller than the one beside the list of jobs, at 80 by 24 with three patrollers.
pub const smallest = Chart { columns: 45, rows: 14 }

// This is the menu's map at 80 by 24.
pub const in_menu = Chart { columns: 48, rows: 15 }

// Returns the map beside the list of jobs, in a window of 80 columns. Each lane takes a row from
// it, and the heading, the ruler, the verdict, the clock and the keys take seven.
pub fn beside_jobs(area: Mountain, window_rows: Size = 24) -> Chart {
  Chart { ..smallest, rows: window_rows - 7 - area.patrollers.size }
}

pub fn on_smallest_screen(area: Mountain) -> List<Chart> { [in_menu, beside_jobs(area)] }

pub fn drawn(sheet: Chart, area: Mountain, played: Evening, tick: Size) -> Frame {
  var frame = Frame.new((sheet.columns, sheet.rows))
  map_view.draw(edit frame, area, played, tick)
  frame
}

pub fn expect_clear_routes(area: Mountain) {
  for sheet in on_smallest_screen(area) {
    marks = area.places.map(place => sheet.point(place).cell())
    for route in area.routes {
      drop = marks[route.to].row - marks[route.from].row
      if route.kind.is_run { expect drop > 0 }
      if route.kind is :lift { expect drop < 0 }
    }

    expect_no_mark_crossed(area, sheet)
  }

  for rows in [30, 51, 200] { expect_no_mark_crossed(area, Chart { ..smallest, rows }) }
  for (columns, rows) in [(125, 14), (165, 16), (500, 14), (165, 50)] {
    expect_no_mark_crossed(area, Chart { columns, rows })
  }
}

// Each route meets the marks of its own ends, and no others, even between two of its points.
pub fn expect_no_mark_crossed(area: Mountain, sheet: Chart) {
  for route in area.routes {
    cells = sheet.track(area, route).map(point => point.cell())
    for index, place in area.places {
      is_end = index == route.from or index == route.to
      expect passes_over(cells, sheet.point(place).cell()) == is_end
    }
  }
}

fn passes_over(cells: [Cell], mark: Cell) -> Bool {
  for step in 1..cells.size {
    (from, to) = (cells[step - 1], cells[step])
    if min(from.column, to.column) <= mark.column <= max(from.column, to.column)
        and min(from.row, to.row) <= mark.row <= max(from.row, to.row) {
      return true
    }
  }

  false
}

// Checks that all of the writing is on the map, so that none can be covering any other.
pub fn expect_nothing_hidden(sheet: Chart, area: Mountain, played: Evening, tick: Size) {
  var rest = drawn(sheet, area, played, tick).text()
  for place in area.places {
    expect rest.count(place.name) == 1
    next = rest.cut_text(place.name).1?.char_list().first()
    expect next is not some('a'..='z' | '0'..='9')
    rest = rest.replace(place.name, "")
  }

  for route in 0..area.routes.size { expect rest.count("{area.key(route)}") == 1 }
  for patroller in area.patrollers { expect rest.count(patroller.name.first_bytes(1)) == 1 }
  expect count_any(rest, "●○!⌂") == area.places.size
  expect count_any(rest, "←↖↑↗→↘↓↙×") == area.routes.size
  expect rest.count("‡") == area.routes.count(route => route.kind is :gated_run)
  expect rest.count("◐") == area.routes.count(route => route.shadow is not none)
  if played.verdict is :won(_) { expect not rest.contains("!") }
}

fn count_any(text: Str, marks: Str) -> Int { marks.char_list().sum(mark => text.count("{mark}")) }
