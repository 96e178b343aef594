// Which places still have a way home.
import ./mountain { Mountain, village }
import ./skiers { Stage, can_enter }

// A skier at `place` can get to the village by at most `legs` routes that are open to them.
pub spec fn gets_home_in(area: Mountain, stages: [Stage], place: Int, legs: Int) -> Bool {
  decreases legs

  place == village
    or (legs > 0 and any index, route in area.routes {
      route.from == place
        and index < stages.size
        and can_enter(route.kind, stages[index])
        and gets_home_in(area, stages, route.to, legs - 1)
    })
}

// A count of routes that has no upper limit.
pub spec data Legs { count: Int }

pub spec fn gets_home(area: Mountain, stages: [Stage], place: Int) -> Bool {
  any legs: Legs { gets_home_in(area, stages, place, legs.count) }
}

// Returns, for each place, whether it has a way home while the jobs are at these stages.
pub fn places_with_way_home(area: Mountain, stages: [Stage]) -> List<Bool> {
  require stages.size == area.routes.size
  claim result.size == area.places.size
  claim every place in 0..result.size { result[place] == gets_home(area, stages, place) }

  var found = List.filled(area.places.size, false)
  found[village] = true
  while first_way_in(area, stages, found) is some(route) {
    invariant every place in 0..found.size {
      if found[place] { gets_home(area, stages, place) }
    }

    proof one_leg_more(area, stages, route)
    found[area.routes[route].from] = true
  }

  prove every legs: Legs {
    every place in 0..found.size {
      if gets_home_in(area, stages, place, legs.count) { found[place] }
    }
  } by {
    none_is_missed(area, stages, found, legs.count)
  }

  found
}

// Returns an open route from a place that hasn't been found yet to one that has.
fn first_way_in(area: Mountain, stages: [Stage], found: [Bool]) -> Size? {
  for index, route in area.routes {
    if can_enter(route.kind, stages[index]) and found[route.to] and not found[route.from] {
      return index
    }
  }

  none
}

proof fn any_length_will_do(area: Mountain, stages: [Stage], place: Int, legs: Legs) {
  require gets_home_in(area, stages, place, legs.count)
  claim gets_home(area, stages, place)
}

proof fn one_leg_more(area: Mountain, stages: [Stage], route: Size) {
  require stages.size == area.routes.size, route < stages.size
  require can_enter(area.routes[route].kind, stages[route])
  require gets_home(area, stages, area.routes[route].to)
  claim gets_home(area, stages, area.routes[route].from)

  spec (from, to) = (area.routes[route].from, area.routes[route].to)
  prove every legs: Legs {
    if gets_home_in(area, stages, to, legs.count) { gets_home(area, stages, from) }
  } by {
    any_length_will_do(area, stages, from, Legs { count: max(legs.count, 0) + 1 })
  }
}

proof fn none_is_missed(area: Mountain, stages: [Stage], found: [Bool], legs: Int) {
  require stages.size == area.routes.size, found.size == area.places.size, found[village]
  require every index, route in area.routes {
    if can_enter(route.kind, stages[index]) and found[route.to] { found[route.from] }
  }

  decreases legs
  claim every place in 0..found.size {
    if gets_home_in(area, stages, place, legs) { found[place] }
  }

  if legs > 0 { none_is_missed(area, stages, found, legs - 1) }
}
