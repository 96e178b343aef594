// Invents a mountain's places, and the runs and lifts that join them.
import random { Rng }
import ./dice { roll }
import ./grade { Grade }
import ./mountain { Kind, Mountain, Patroller, Place, Route, village }

// 16:30.
pub const latest_dusk = 18

// The heights of a valley's floor, of a shelf and of a peak.
const tiers = [(4, 24), (42, 60), (82, 100)]

// On the smallest map, this much height is two rows.
const least_drop = 20

// Returns a mountain whose places can all be reached and left, or none if this try came to nothing.
// It has no names or shadows yet, all of its runs have gates, and its dusk is the latest.
pub fn invent(edit rng: Rng, level: Grade, route_count: Size, patrollers: Size) -> Mountain? {
  places = scatter(edit rng, roll(edit rng, place_counts(level)))
  var routes = possible_routes(edit rng, places, level)
  if not is_connected(places, routes) { return none }
  thin_out(edit rng, places, edit routes, route_count)
  if routes.size != route_count or routes.count(route => route.kind.is_run) * 2 < route_count {
    return none
  }

  if level.links is :required and not routes.any(route => route.kind is :linking_lift) {
    return none
  }

  // As on the eight, the lifts are listed first, then the links and then the runs.
  routes.sort_by(route => (route.kind.is_run, route.kind is :linking_lift, route.from))

  // allow(slow-guard): There are only a few routes to check.
  area = Mountain {
    name: "",
    places,
    routes,
    patrollers: List.filled(patrollers, Patroller { name: "" }),
    dusk: latest_dusk,
  }

  if far_valleys(area).is_empty() { none } else { area }
}

// Returns the places from which runs alone don't lead home.
pub fn far_valleys(area: Mountain) -> List<Size> {
  runs = area.routes.filter(route => route.kind.is_run)
  apart_from_village(area.places, runs.map(run => (run.to, run.from)))
}

table place_counts(level: Grade) -> (Int, Int) {
  :blue  => (4, 5)
  :red   => (5, 6)
  :black => (6, 7)
}

// Spreads the places from west to east, with each on another tier than the one before it.
fn scatter(edit rng: Rng, count: Size) -> List<Place> {
  home = rng.below(count)
  var places = List<Place>(), tier = 0
  for step in 0..count {
    column = (home + step) % count
    east = 4 + 92 * column / (count - 1) + roll(edit rng, (-3, 3))
    places.push(Place {
      name: "",
      east,
      height: if step == 0 { 0 } else { roll(edit rng, tiers[tier]) },
    })

    tier = if tier < 2 and rng.below(3) > 0 { 2 } else { (tier + 1 + rng.below(2)) % tiers.size }
  }

  places
}

// Near neighbors get a run and a lift, or a link each way if they're high up and about level.
fn possible_routes(edit rng: Rng, places: [Place], level: Grade) -> List<Route> {
  var routes = List<Route>()
  for from, start in places {
    for to, end in places {
      (across, drop) = ((start.east - end.east).abs(), start.height - end.height)
      if from == to or places.count(place => is_between(place, start, end)) > 1 { continue }
      kind: Kind = if drop >= least_drop {
        :gated_run
      } else if drop <= -least_drop {
        :lift
      } else if level.links is not :forbidden
          and start.height >= tiers[1].0
          and end.height >= tiers[1].0 {
        :linking_lift
      } else {
        continue
      }

      // Most take five or ten minutes, and only the longest take fifteen.
      ticks = 1 + (across / 2 + drop.abs() + rng.below(120)) / 110
      routes.push(Route { name: "", kind, from, to, ticks })
    }
  }

  routes
}

fn is_between(place: Place, one: Place, other: Place) -> Bool {
  min(one.east, other.east) < place.east < max(one.east, other.east)
}

// Takes out routes that the mountain can do without, and lifts sooner than runs.
fn thin_out(edit rng: Rng, places: [Place], edit routes: List<Route>, route_count: Size) {
  var order = List<(Int, Route)>()
  for route in routes {
    order.push((rng.below(if route.kind is :lift { 50 } else { 100 }), route))
  }

  for (_, route) in order.sorted_by(entry => entry.0) {
    if routes.size <= route_count { return }
    routes.retain(other => other != route)
    if not is_connected(places, routes) { routes.push(route) }
  }
}

fn is_connected(places: [Place], routes: [Route]) -> Bool {
  apart_from_village(places, routes.map(route => (route.from, route.to))).is_empty()
    and apart_from_village(places, routes.map(route => (route.to, route.from))).is_empty()
}

// Returns the places that can't be reached from the village by these steps.
fn apart_from_village(places: [Place], steps: [(Size, Size)]) -> List<Size> {
  var is_reached = List.filled_by(places.size, place => place == village)
  for _ in 1..places.size {
    for (from, to) in steps {
      if is_reached[from] { is_reached[to] = true }
    }
  }

  List<Size>.filled_by(places.size, place => place).filter(place => not is_reached[place])
}
