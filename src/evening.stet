// Plays a plan out until dusk, and judges it.
import ./mountain { Mountain, minutes_per_tick, village }
import ./patrol { Schedule, Shift }
import ./plan { Plan }
import ./skiers { Snapshot }
import ./way_home { gets_home, places_with_way_home }

pub type Trouble =
  | stranded(place: Size)    // It could hold a skier, and has no way home.
  | refilled(route: Size)    // A skier could have entered it after its sweep began.
  | in_shadow(route: Size)   // It could hold a skier after its shadow has fallen.
  | stuck(lane: Size)        // The patroller can't get to their next job, or home.
  | unfinished(route: Size)  // It could hold a skier at dusk.
  | late(lane: Size)         // The patroller isn't home at dusk.

// A plan is lost at its first trouble.
pub type Verdict = won(score: Int) | lost(tick: Size, trouble: Trouble)

// There's a snapshot for each tick from 0 to dusk, even after the plan is lost.
pub data Evening { schedule: Schedule, snapshots: List<Snapshot>, verdict: Verdict }

spec fn everyone_has_a_way_home(area: Mountain, now: Snapshot) -> Bool {
  now.fits(area) and every place in 0..area.places.size {
    if now.at_place[place] { gets_home(area, now.stages, place) }
  }
}

spec fn shadows_are_empty(area: Mountain, tick: Int, now: Snapshot) -> Bool {
  now.fits(area) and every index, route in area.routes {
    if route.shadow is some(falls) and falls <= tick { not now.is_occupied(index) }
  }
}

// Nobody is stranded or in a shadow, and no run has filled again.
spec fn skiers_are_safe(area: Mountain, tick: Int, now: Snapshot) -> Bool {
  everyone_has_a_way_home(area, now)
    and shadows_are_empty(area, tick, now)
    and every route in 0..area.routes.size { not now.is_refilled(route) }
}

spec fn is_deserted(area: Mountain, now: Snapshot) -> Bool {
  now.fits(area)
    and (every route in 0..area.routes.size { not now.is_occupied(route) })
    and (every place in 0..area.places.size {
      if now.at_place[place] { place == village }
    })
}

spec fn is_home_by_dusk(area: Mountain, shift: Shift) -> Bool {
  shift.progress is :home and shift.end <= area.dusk
}

spec fn has_jobs_to_place(area: Mountain, jobs: Plan) -> Bool {
  any route in 0..area.routes.size { not jobs.jobs.any(job => job.route == route) }
}

pub fn play_out(area: Mountain, jobs: Plan) -> Evening {
  claim result.snapshots == skiers.until_dusk(area, result.schedule.closings)
  claim if result.verdict is :won(_) {
    every now in result.snapshots { everyone_has_a_way_home(area, now) }
  }

  claim if result.verdict is :won(_) {
    every tick, now in result.snapshots { shadows_are_empty(area, tick, now) }
  }

  claim if result.verdict is :won(_) { is_deserted(area, result.snapshots[area.dusk]) }
  claim if result.verdict is :won(_) {
    every shift in result.schedule.shifts { is_home_by_dusk(area, shift) }
  }

  // With jobs still to place, the player is told that this is no trouble, so it must hide none.
  claim if result.verdict is :lost(_, :unfinished(_)) and has_jobs_to_place(area, jobs) {
    (every shift in result.schedule.shifts { is_home_by_dusk(area, shift) })
      and every tick, now in result.snapshots { skiers_are_safe(area, tick, now) }
  }

  // Whoever is called late really is, and is the topmost who is.
  claim if result.verdict is :lost(tick, :late(lane)) {
    tick == area.dusk
      and not is_home_by_dusk(area, result.schedule.shifts[lane])
      and every above in 0..lane { is_home_by_dusk(area, result.schedule.shifts[above]) }
  }

  claim if result.verdict is :lost(tick, :stranded(place)) {
    result.snapshots[tick].at_place[place]
      and not gets_home(area, result.snapshots[tick].stages, place)
  }

  schedule = patrol.schedule(area, jobs)
  snapshots = skiers.until_dusk(area, schedule.closings)
  verdict = judge(area, jobs, schedule, snapshots)
  Evening { schedule, snapshots, verdict }
}

fn judge(area: Mountain, jobs: Plan, schedule: Schedule, snapshots: [Snapshot]) -> Verdict {
  for tick, now in snapshots {
    // Getting this far means that no earlier tick had trouble.
    invariant every earlier in 0..tick { skiers_are_safe(area, earlier, snapshots[earlier]) }

    if trouble_at(area, schedule.shifts, tick, now) is some(trouble) { return :lost(tick, trouble) }
  }

  if trouble_at_dusk(area, jobs, schedule.shifts, snapshots[area.dusk]) is some(trouble) {
    return :lost(area.dusk, trouble)
  }

  :won(score(area, schedule.closings))
}

fn trouble_at(area: Mountain, shifts: [Shift], tick: Size, now: Snapshot) -> Trouble? {
  require now.fits(area)
  claim if result is none { skiers_are_safe(area, tick, now) }

  if stranded_places(area, now).find(true) is some(place) { return :stranded(place) }
  for route in 0..area.routes.size {
    if now.is_refilled(route) { return :refilled(route) }
    if now.is_occupied(route) and area.routes[route].is_in_shadow(tick) { return :in_shadow(route) }
  }

  :stuck(try shifts.find_where(shift => shift.progress is :stuck and shift.end == tick))
}

// Places need no check here, since one that had a skier and a way home would fill a route.
fn trouble_at_dusk(area: Mountain, jobs: Plan, shifts: [Shift], now: Snapshot) -> Trouble? {
  late = shifts.find_where(shift => shift.progress is not :home or shift.end > area.dusk)

  // A route with no job yet is bound to be unfinished, which mustn't hide a late patroller.
  if late is some(lane) and not jobs.unplaced_routes(area).is_empty() { return :late(lane) }
  for route in 0..area.routes.size {
    if now.is_occupied(route) { return :unfinished(route) }
  }

  :late(try late)
}

// Returns, for each place, whether it could hold a skier who has no way home.
pub fn stranded_places(area: Mountain, now: Snapshot) -> List<Bool> {
  require now.fits(area)
  claim result.size == area.places.size
  claim every place in 0..result.size {
    result[place] == (now.at_place[place] and not gets_home(area, now.stages, place))
  }

  has_way_home = places_with_way_home(area, now.stages)
  List.filled_by(area.places.size, place => now.at_place[place] and not has_way_home[place])
}

// Each run scores a point for every minute until its sweep begins.
fn score(area: Mountain, closings: [Size?]) -> Int {
  var minutes = 0
  for index, route in area.routes {
    start = closings[index] else panic("a winning plan closes every route")
    if route.kind.is_run { minutes += start * minutes_per_tick }
  }

  minutes
}
