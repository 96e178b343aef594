// Draws the mountain at one tick: where skiers could be, what's shut, and where the patrollers are.
import extra/tui { Color, Frame, Style }
import ./chart { Chart, Point }
import ./dots { Cell, Dots, rows_per_cell }
import ./evening { Evening, stranded_places }
import ./mountain { Mountain, village }
import ./palette
import ./skiers { Snapshot, can_enter }

const ground_blocks = ["▁", "▂", "▃", "▄", "▅", "▆", "▇"]

// `tracks` has each route's points, and `taken` the writing that's in each cell.
type Scene {
  chart: Chart,
  tracks: List<List<Point>>,
  skyline: List<F64>,
  percent_of_evening: Int,
  shaded: Set<Cell> = Set(),
  lines: Dots = Dots.new(),
  taken: Map<Cell, Char> = Map(),
}

pub fn draw(edit frame: Frame, area: Mountain, played: Evening, tick: Size) {
  now = played.snapshots[tick]
  sheet = Chart { columns: frame.columns, rows: frame.rows }
  var scene = Scene {
    chart: sheet,
    tracks: area.routes.map(route => sheet.track(area, route)),
    skyline: sheet.skyline(area),
    percent_of_evening: 100 * tick / area.dusk,
  }

  scene.cast_shadows(area, tick)
  scene.trace_routes(now)
  scene.draw_landscape(edit frame)

  // Each piece of writing keeps clear of those before it.
  is_stranded = stranded_places(area, now)
  for place in 0..area.places.size {
    scene.mark_place(edit frame, area, now, place, is_stranded[place])
  }

  for route in 0..area.routes.size { scene.label_route(edit frame, area, now, route) }
  for place in 0..area.places.size {
    scene.name_place(edit frame, area, place, is_stranded[place])
  }

  for lane in 0..area.patrollers.size { scene.mark_patroller(edit frame, area, played, tick, lane) }
}

fn route_color(now: Snapshot, route: Size) -> Color {
  if now.is_refilled(route) { return palette.map_trouble }
  if now.stages[route].has_patroller { return palette.map_patrol }
  if now.is_occupied(route) { palette.map_occupied } else { palette.map_empty }
}

fn Scene.cast_shadows(edit self, area: Mountain, tick: Size) {
  for index, route in area.routes {
    if not route.is_in_shadow(tick) { continue }
    for point in @tracks[index] {
      cell = point.cell()
      @shaded.extend(cells_of(Cell { ..cell, column: cell.column - 1 }, 3))
    }
  }
}

// An empty route is dotted. Those go first, so that an occupied one keeps its color at a crossing.
fn Scene.trace_routes(edit self, now: Snapshot) {
  for is_occupied in [false, true] {
    for route, track in @tracks {
      if now.is_occupied(route) != is_occupied { continue }
      color = route_color(now, route)
      for step, point in track {
        if is_occupied or step % 3 == 0 { @lines.add(point.dot(), color) }
      }
    }
  }
}

fn Scene.draw_landscape(self, edit frame: Frame) {
  for row in 0..frame.rows {
    for column in 0..frame.columns {
      cell = Cell { column, row }
      background = @background(cell)
      if @lines.at(cell) is some((dots, color)) {
        frame.put(column, row, "{dots}", Style { color, background })
      } else {
        style = Style { color: palette.ground(@percent_down(cell)), background: @sky(cell) }
        eighths = @eighths_of_ground(cell)
        if 0 < eighths < 8 {
          frame.put(column, row, ground_blocks[eighths - 1], style)
        } else {
          frame.put(column, row, " ", Style { background })
        }
      }
    }
  }
}

fn Scene.background(self, cell: Cell) -> Color {
  if @shaded.has(cell) { return palette.map_shadow }
  if @eighths_of_ground(cell) < 4 { @sky(cell) } else { palette.ground(@percent_down(cell)) }
}

fn Scene.sky(self, cell: Cell) -> Color { palette.sky(@percent_down(cell), @percent_of_evening) }

fn Scene.percent_down(self, cell: Cell) -> Int { 100 * cell.row / @chart.rows }

fn Scene.eighths_of_ground(self, cell: Cell) -> Int {
  share = F64(cell.row + 1) - @skyline[cell.column] / F64(rows_per_cell)
  (share * 8.0).to_int_clamped(0, 8)
}

fn Scene.mark_place(
  edit self,
  edit frame: Frame,
  area: Mountain,
  now: Snapshot,
  place: Size,
  is_stranded: Bool,
) {
  (mark, color) = match (place == village, is_stranded, now.at_place[place]) {
    (true, _, _) => ("⌂", palette.map_home)
    (_, true, _) => ("!", palette.map_trouble)
    (_, _, true) => ("●", palette.map_occupied)
    else => ("○", palette.map_empty)
  }

  cell = @chart.point(area.places[place]).cell()
  style = Style { color, bold: true, reverse: is_stranded }
  @write(edit frame, [cell], mark, style, marks_trouble: is_stranded)
}

// The label has the route's key and its direction, or a cross once it's shut.
fn Scene.label_route(edit self, edit frame: Frame, area: Mountain, now: Snapshot, route: Size) {
  track = @tracks[route]
  kind = area.routes[route].kind
  sign = if can_enter(kind, now.stages[route]) {
    arrow(track[0], track[track.size - 1])
  } else {
    "×"
  }

  gate = if kind is :gated_run { "‡" } else { "" }
  shadow = if area.routes[route].shadow is none { "" } else { "◐" }
  text = "{gate}{area.key(route)}{sign}{shadow}"
  width = text.char_count()
  spots = [50, 40, 60, 30, 70].map(percent => {
    cell = track[track.size * percent / 100].cell()
    @within_sides(Cell { ..cell, column: cell.column - width / 2 }, width)
  })

  style = Style { color: route_color(now, route), bold: true, reverse: not kind.is_run }
  @write(edit frame, spots, text, style, marks_trouble: now.is_refilled(route))
}

fn arrow(from: Point, to: Point) -> Str {
  (across, down) = (to.x - from.x, to.y - from.y)
  if down.abs() * 4.0 < across.abs() {
    return if across > 0.0 { "→" } else { "←" }
  }

  if across.abs() * 4.0 < down.abs() {
    return if down > 0.0 { "↓" } else { "↑" }
  }

  match (across > 0.0, down > 0.0) {
    (true, true) => "↘"
    (true, false) => "↗"
    (false, true) => "↙"
    (false, false) => "↖"
  }
}

fn Scene.name_place(edit self, edit frame: Frame, area: Mountain, place: Size, is_stranded: Bool) {
  name = area.places[place].name
  cell = @chart.point(area.places[place]).cell()
  width = name.char_count()
  var spots = List<Cell>()
  for (across, down) in [
    (-width / 2, -1),
    (-width / 2, 1),
    (2, 0),
    (-width - 1, 0),
    (0, -1),
    (1 - width, -1),
    (0, 1),
    (1 - width, 1),
  ] {
    spots.push(@within_sides(Cell { column: cell.column + across, row: cell.row + down }, width))
  }

  spots.sort_by(
    spot => (
      @runs_into_a_word(spot, width),
      cells_of(spot, width).count(each => @lines.at(each) is not none),
    )
  )

  color = if is_stranded { palette.map_trouble } else { palette.map_name }
  @write(edit frame, spots, name, Style { color }, marks_trouble: is_stranded)
}

// A name that touched a route's key, or another name, would be read as one word with it.
fn Scene.runs_into_a_word(self, start: Cell, width: Size) -> Bool {
  [start.column - 1, start.column + width].any(column => {
    @taken.get(Cell { ..start, column }) is some('a'..='z' | 'A'..='Z' | '0'..='9')
  })
}

fn Scene.mark_patroller(
  edit self,
  edit frame: Frame,
  area: Mountain,
  played: Evening,
  tick: Size,
  lane: Size,
) {
  shift = played.schedule.shifts[lane]
  point = if shift.leg_at(tick) is some(leg) {
    track = @tracks[leg.route]
    elapsed = if leg.activity is :wait { 0 } else { tick - leg.start }
    track[track.size * elapsed / (leg.end - leg.start)]
  } else {
    @chart.point(area.places[shift.place])
  }

  cell = point.cell()
  spots = [0, 1, -1, 2, -2, 3, -3].map(across => Cell { ..cell, column: cell.column + across })
  style = Style { color: palette.map_patrol, bold: true, reverse: true }
  @write(edit frame, spots, area.patrollers[lane].initial(), style, marks_trouble: false)
}

// Writes at the first of the spots that's free, or as near to the first as it can.
fn Scene.write(
  edit self,
  edit frame: Frame,
  spots: [Cell],
  text: Str,
  style: Style,
  marks_trouble: Bool,
) {
  width = text.char_count()
  start = spots.first_where(spot => @has_room(spot, width)) else @nearest_room(spots[0], width)

  // Red is hard to read against the sky, so trouble is always written on ink.
  is_on_ink = style.reverse or marks_trouble
  for offset, char in text.char_list() {
    cell = Cell { ..start, column: start.column + offset }
    background = if is_on_ink { palette.map_ink } else { @background(cell) }
    frame.put(cell.column, cell.row, "{char}", Style { ..style, background })
    @taken[cell] = char
  }
}

fn Scene.within_sides(self, start: Cell, width: Size) -> Cell {
  Cell { ..start, column: start.column.clamp(0, @chart.columns - width) }
}

fn Scene.nearest_room(self, to: Cell, width: Size) -> Cell {
  var starts = List<Cell>()
  for row in 0..@chart.rows {
    starts.extend(cells_of(Cell { column: 0, row }, @chart.columns))
  }

  starts.retain(start => @has_room(start, width))
  starts.min_by(start => start.dots_from(to)) else panic("the map has room for all of its writing")
}

fn Scene.has_room(self, start: Cell, width: Size) -> Bool {
  cells_of(start, width).all(cell => @is_inside(cell) and not @taken.has(cell))
}

fn Scene.is_inside(self, cell: Cell) -> Bool {
  0 <= cell.column < @chart.columns and 0 <= cell.row < @chart.rows
}

fn cells_of(start: Cell, width: Size) -> List<Cell> {
  List.filled_by(width, offset => Cell { ..start, column: start.column + offset })
}
