// Mountains and plans for the tests, drawn from a seed.
import random
import ./mountain { Kind, Mountain, Patroller, Place, Route }
import ./plan { Job, Plan }
import ./puzzle { Puzzle }

// Lifts lead away from home and runs toward it, except for a few that could go anywhere. A run
// may have a shadow, which falls at any tick from the first to the one after dusk.
pub fn any_mountain(edit rng: random.Rng) -> Mountain {
  count = rng.between(2, 4)
  dusk = rng.between(0, 30)
  var routes = List<Route>()
  for upper in 1..count {
    for _ in 0..rng.between(1, 3) {
      kind = Kind.all[rng.below(Kind.all.size)]
      lower = rng.below(if rng.below(6) == 0 { count } else { upper })
      (from, to) = if kind.is_run { (upper, lower) } else { (lower, upper) }
      shadow: Size? = if kind.is_run and rng.below(4) == 0 { rng.below(dusk + 2) } else { none }
      routes.push(Route { name: "Route", kind, from, to, ticks: rng.between(1, 3), shadow })
    }
  }

  Mountain {
    name: "Sample",
    places: List.filled(count, Place { name: "Place", east: 0, height: 0 }),
    routes,
    patrollers: List.filled_by(rng.between(1, 3), _ => Patroller {
      name: "Pat",
      post: rng.below(count),
    }),
    dusk,
  }
}

// Most plans have a job for every route.
pub fn any_plan(edit rng: random.Rng, area: Mountain) -> Plan {
  var jobs = Plan.new()
  for route in 0..area.routes.size {
    if rng.below(20) == 0 { continue }
    job = Job { route, lane: rng.below(area.patrollers.size), wait: rng.below(3) }
    jobs.put(job, rng.below(route + 1))
  }

  jobs
}

// Returns a known plan with a few jobs moved, delayed or removed. A plan that's drawn from nothing
// is lost within a few ticks on the game's mountains, but these last all evening, and some win.
pub fn near_miss(edit rng: random.Rng, stage: Puzzle) -> Plan {
  var jobs = stage.known_plan
  for _ in 0..rng.between(1, 3) {
    job = stage.known_plan.jobs[rng.below(stage.known_plan.jobs.size)]
    position = stage.known_plan.lane(job.lane).find(job) else panic("a job is in its lane")
    match rng.below(4) {
      0 => jobs.remove(job.route)
      1 => jobs.put(Job { ..job, lane: rng.below(stage.area.patrollers.size) }, rng.below(6))
      else => jobs.put(Job { ..job, wait: rng.below(min(job.wait + 3, stage.area.dusk)) }, position)
    }
  }

  jobs
}
