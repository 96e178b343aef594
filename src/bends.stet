// Bows a new mountain's routes, so that each can be told from the others on the smallest map.
//
// This has a rough geometry of its own, in whole numbers. With the chart's, a change to how maps
// are drawn would change which mountain a number stands for.
import ./mountain { Mountain, Place, Route }

// Distances are in hundredths of the map's height, of which a row of the smallest map is nine.
const bow = 14
const room_for_a_mark = 19
const room_for_a_line = 9

const steps = 12

data Point { x: Int, y: Int }

// Returns false if a route is still too near another, or a place that isn't one of its ends.
pub fn bow_apart(edit area: Mountain) -> Bool {
  for index in 0..area.routes.size {
    route = area.routes[index]
    if route.kind is :lift { continue }
    length = distance(point(area.places[route.from]), point(area.places[route.to]))
    bend = 100 * bow / length
    choices: List<Int> = if route.kind.is_run { [0, bend, -bend] } else { [bend / 2] }
    area.routes[index].bend = choices.max_by(each => room(area, index, Route {
      ..route,
      bend: each,
    })) else panic("there's a choice")
  }

  for index, route in area.routes {
    if room(area, index, route) < room_for_a_line { return false }
  }

  true
}

// Returns how far the middle third of a route is from all but the one at `index`, or 0 if it would
// be drawn too near a place.
fn room(area: Mountain, index: Size, route: Route) -> Int {
  points = track(area, route)
  for other, place in area.places {
    is_end = other == route.from or other == route.to
    if not is_end and distance_to(points, point(place)) < room_for_a_mark { return 0 }
  }

  var least = 2 * room_for_a_line
  for other, neighbor in area.routes {
    if other == index { continue }
    line = track(area, neighbor)
    for middle in points[steps / 3..=2 * steps / 3] {
      least = min(least, distance_to(line, middle))
    }
  }

  least
}

// The smallest map is about twice as wide as it is high.
fn point(place: Place) -> Point { Point { x: 2 * place.east, y: 100 - place.height } }

fn track(area: Mountain, route: Route) -> List<Point> {
  (from, to) = (point(area.places[route.from]), point(area.places[route.to]))
  (across, down) = (to.x - from.x, to.y - from.y)
  List.filled_by(steps + 1, step => {
    aside = route.bend * 4 * step * (steps - step) / (steps * steps)
    Point {
      x: from.x + across * step / steps + down * aside / 100,
      y: from.y + down * step / steps - across * aside / 100,
    }
  })
}

fn distance_to(points: [Point], target: Point) -> Int {
  nearest = points.min_by(each => square_distance(each, target)) else panic("a track has points")
  distance(nearest, target)
}

fn distance(one: Point, other: Point) -> Int { square_distance(one, other).isqrt() }

fn square_distance(one: Point, other: Point) -> Int {
  (one.x - other.x) * (one.x - other.x) + (one.y - other.y) * (one.y - other.y)
}
