// The geometry of the map: where places, routes and the skyline fall in a frame of some size.
import math { pi, tau }
import ./dots { Cell, Dot, columns_per_cell, rows_per_cell }
import ./mountain { Mountain, Place, Route }

// These margins, in cells, leave room for names.
const side_margin = 2
const bottom_margin = 1

// These are in dots.
const turn_length = 13.0
const turn_width = 1.2
const ridge_height = 5.5

// The maps at 80 by 24 are between these many times as wide as they're high, margins aside.
const least_aspect = 1.6
const most_aspect = 2.0

// A position in dots, which are roughly square.
pub data Point { x: F64, y: F64 }

pub data Chart { columns: Size, rows: Size }

// A route's line on one map. It goes `across` and `down`, with ends that are `length` dots apart.
// On the smallest map, its middle is `bow` times that length to its left.
data Curve { from: Point, across: F64, down: F64, length: F64, bow: F64, stretch: F64 }

pub fn Point.dot(self) -> Dot {
  Dot {
    x: @x.floor().to_int() else panic("x is finite"),
    y: @y.floor().to_int() else panic("y is finite"),
  }
}

pub fn Point.cell(self) -> Cell { @dot().cell() }

pub fn Chart.point(self, place: Place) -> Point {
  column = side_margin + place.east * @width() / 100
  row = @top_margin() + (100 - place.height) * @height() / 100
  Point { x: (F64(column) + 0.5) * F64(columns_per_cell), y: (F64(row) + 0.5) * F64(rows_per_cell) }
}

fn Chart.top_margin(self) -> Int { 1 + @rows / 15 }

// These are how many cells apart two places can be.
fn Chart.width(self) -> Int { @columns - 1 - 2 * side_margin }
fn Chart.height(self) -> Int { @rows - 1 - @top_margin() - bottom_margin }

// Returns how many times wider this map is than one of its height with the smallest maps' shape.
fn Chart.stretch(self) -> F64 {
  aspect = F64(@width() * columns_per_cell) / F64(@height() * rows_per_cell)
  aspect / aspect.clamp(least_aspect, most_aspect)
}

// Returns points about a dot apart, from a route's start to its end. A run weaves, and a lift
// doesn't.
pub fn Chart.track(self, area: Mountain, route: Route) -> List<Point> {
  line = @curve(area, route)
  steps = line.steps()
  List.filled_by(steps + 1, step => {
    share = F64(step) / F64(steps)
    @keep_inside(line.point(share, if route.kind.is_run { line.weave(share) } else { 0.0 }))
  })
}

fn Chart.curve(self, area: Mountain, route: Route) -> Curve {
  (from, to) = (@point(area.places[route.from]), @point(area.places[route.to]))
  (across, down) = (to.x - from.x, to.y - from.y)
  length = max((across * across + down * down).sqrt(), 1.0)
  Curve { from, across, down, length, bow: F64(route.bend) / 100.0, stretch: @stretch() }
}

// Returns the point that's this share of the way along, and `aside` dots further to the left. That
// and the bow both swell from nothing at the ends, so that the line meets its places.
//
// A route's bend was chosen to clear the other places on the smallest map. So on a map of another
// shape its bow is stretched just as the places are, and passes each of them on the same side.
fn Curve.point(self, share: F64, aside: F64) -> Point {
  swell = (pi * share).sin()
  Point {
    x: @from.x + @across * share + @down * ((@bow * @stretch + aside / @length) * swell),
    y: @from.y + @down * share - @across * ((@bow / @stretch + aside / @length) * swell),
  }
}

// Returns how many dots to the left a skier's turns have taken them, this share of the way along.
fn Curve.weave(self, share: F64) -> F64 { turn_width * (tau * share * @length / turn_length).sin() }

// There's a step for each dot of length, and more if stretching has moved the bow's middle. It
// moves each point by `moved * sin(pi * share)`, whose steepest slope is `pi * moved`. So that many
// more steps keep the points as close as they'd be with no stretch.
fn Curve.steps(self) -> Int {
  moved = @bow.abs() * (@down * @stretch - @down).hypot(@across / @stretch - @across)
  (@length + pi * moved).ceil().to_int() else panic("the length is finite")
}

// The margins don't grow with the map. A route that would bow past the edge runs along it instead.
fn Chart.keep_inside(self, point: Point) -> Point {
  Point {
    x: point.x.clamp(0.0, F64(@columns * columns_per_cell - 1)),
    y: point.y.clamp(0.0, F64(@rows * rows_per_cell - 1)),
  }
}

// Returns the y of the skyline for each column. It's a jagged cone over everything but the linking
// lifts, which cross the open air.
pub fn Chart.skyline(self, area: Mountain) -> List<F64> {
  var peaks = area.places.map(place => @point(place))
  for route in area.routes {
    if route.kind is not :linking_lift { peaks.append(@track(area, route)) }
  }

  List.filled_by(@columns, column => {
    x = (F64(column) + 0.5) * F64(columns_per_cell)
    var top = F64(@rows * rows_per_cell)
    for peak in peaks { top = min(top, peak.y + 1.1 * (x - peak.x).abs()) }
    top - ridge_height + 1.2 * (x * 0.37).sin() * (x * 0.11).cos()
  })
}
