// The geometry of the map: where places, routes and the skyline fall in a frame of some size.
import math { pi, tau }
import ./dots { columns_per_cell, rows_per_cell }
import ./mountain { Mountain, Place, Route }

// These margins, in cells, leave room for names.
const side_margin = 2
const bottom_margin = 1

// These are in dots.
const turn_length = 13.0
const turn_width = 1.2
const ridge_height = 5.5

pub data Cell { column: Int, row: Int }

// A position in dots, which are roughly square.
pub data Point { x: F64, y: F64 }

pub data Chart { columns: Size, rows: Size }

pub fn Point.dot(self) -> (Int, Int) {
  (@x.floor().to_int() else panic("x is finite"), @y.floor().to_int() else panic("y is finite"))
}

pub fn Point.cell(self) -> Cell {
  (x, y) = @dot()
  Cell { column: x.floor_div(columns_per_cell), row: y.floor_div(rows_per_cell) }
}

pub fn Cell.dots_from(self, other: Cell) -> Int {
  (@column - other.column).abs() * columns_per_cell + (@row - other.row).abs() * rows_per_cell
}

pub fn Chart.point(self, place: Place) -> Point {
  top_margin = 1 + @rows / 15
  column = side_margin + place.east * (@columns - 1 - 2 * side_margin) / 100
  row = top_margin + (100 - place.height) * (@rows - 1 - top_margin - bottom_margin) / 100
  Point { x: (F64(column) + 0.5) * F64(columns_per_cell), y: (F64(row) + 0.5) * F64(rows_per_cell) }
}

// Returns points about a dot apart, from a route's start to its end. A run weaves, and a lift
// doesn't.
pub fn Chart.track(self, area: Mountain, route: Route) -> List<Point> {
  (from, to) = (@point(area.places[route.from]), @point(area.places[route.to]))
  (across, down) = (to.x - from.x, to.y - from.y)
  length = max((across * across + down * down).sqrt(), 1.0)
  steps = length.ceil().to_int() else panic("the length is finite")
  List.filled_by(steps + 1, step => {
    share = F64(step) / F64(steps)
    weave = if route.kind.is_run {
      turn_width * (tau * share * length / turn_length).sin()
    } else {
      0.0
    }

    aside = (F64(route.bend) / 100.0 + weave / length) * (pi * share).sin()
    @keep_inside(Point {
      x: from.x + across * share + down * aside,
      y: from.y + down * share - across * aside,
    })
  })
}

// In a long, thin frame a route can bow past the edge, so it runs along the edge instead.
fn Chart.keep_inside(self, point: Point) -> Point {
  Point {
    x: point.x.clamp(0.0, F64(@columns * columns_per_cell - 1)),
    y: point.y.clamp(0.0, F64(@rows * rows_per_cell - 1)),
  }
}

// Returns the y of the skyline for each column. It's a jagged cone over everything but the linking
// lifts, which cross the open air.
pub fn Chart.skyline(self, area: Mountain) -> List<F64> {
  var peaks = area.places.map(place => @point(place))
  for route in area.routes {
    if route.kind is not :linking_lift { peaks.append(@track(area, route)) }
  }

  List.filled_by(@columns, column => {
    x = (F64(column) + 0.5) * F64(columns_per_cell)
    var top = F64(@rows * rows_per_cell)
    for peak in peaks { top = min(top, peak.y + 1.1 * (x - peak.x).abs()) }
    top - ridge_height + 1.2 * (x * 0.37).sin() * (x * 0.11).cos()
  })
}
