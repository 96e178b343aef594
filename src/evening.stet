// Plays a plan out until dusk, and judges it.
import ./mountain { Mountain, minutes_per_tick, village }
import ./patrol { Schedule, Shift }
import ./plan { Plan }
import ./skiers { Snapshot, keeps_time, overlooks_nobody }
import ./way_home { gets_home, places_with_way_home }

pub type Trouble =
  | stranded(place: Size)    // It could hold a skier, and has no way home.
  | refilled(route: Size)    // A skier could have entered it after its sweep began.
  | in_shadow(route: Size)   // It could hold a skier after its shadow has fallen.
  | stuck(lane: Size)        // The patroller can't get to their next job, or home.
  | unfinished(route: Size)  // It could hold a skier at dusk.
  | late(lane: Size)         // The patroller isn't home at dusk.

// A plan is lost at its first trouble.
pub type Verdict = won(score: Int) | lost(tick: Size, trouble: Trouble)

// There's a snapshot for each tick from 0 to dusk, even after the plan is lost.
pub data Evening { schedule: Schedule, snapshots: List<Snapshot>, verdict: Verdict }

spec fn everyone_has_a_way_home(area: Mountain, now: Snapshot) -> Bool {
  now.fits(area) and every place in 0..area.places.size {
    if now.at_place[place] { gets_home(area, now.stages, place) }
  }
}

spec fn shadows_are_empty(area: Mountain, tick: Int, now: Snapshot) -> Bool {
  now.fits(area) and every index, route in area.routes {
    if route.shadow is some(falls) and falls <= tick { not now.is_occupied(index) }
  }
}

// Nobody is stranded or in a shadow, and no run has filled again.
spec fn skiers_are_safe(area: Mountain, tick: Int, now: Snapshot) -> Bool {
  everyone_has_a_way_home(area, now)
    and shadows_are_empty(area, tick, now)
    and every route in 0..area.routes.size { not now.is_refilled(route) }
}

spec fn is_deserted(area: Mountain, now: Snapshot) -> Bool {
  now.fits(area)
    and (every route in 0..area.routes.size { not now.is_occupied(route) })
    and (every place in 0..area.places.size {
      if now.at_place[place] { place == village }
    })
}

spec fn is_home_by_dusk(area: Mountain, shift: Shift) -> Bool {
  shift.progress is :home and shift.end <= area.dusk
}

// Every route's job is over by dusk, and by the time that its shadow falls.
spec fn closes_all_in_time(area: Mountain, closings: [Size?]) -> Bool {
  closings.size == area.routes.size and every index, route in area.routes {
    closings[index] is some(start)
      and start + route.ticks <= area.dusk
      and if route.shadow is some(falls) { start + route.ticks <= falls }
  }
}

// The minutes for which the runs among the first `count` routes are open. A tick is five minutes.
spec fn minutes_open(area: Mountain, closings: [Size?], count: Int) -> Int {
  range_list(0, count).sum(route => {
    is_run = area.routes.get(route)?.kind is some(:open_run | :gated_run)
    if is_run and closings.get(route) is some(some(start)) { 5 * start } else { 0 }
  })
}

pub spec fn has_jobs_to_place(area: Mountain, jobs: Plan) -> Bool {
  any route in 0..area.routes.size { not jobs.jobs.any(job => job.route == route) }
}

// Nothing goes wrong during this tick, for a skier or for a patroller.
spec fn all_is_well(area: Mountain, shifts: [Shift], tick: Int, now: Snapshot) -> Bool {
  skiers_are_safe(area, tick, now)
    and every shift in shifts { not (shift.progress is :stuck and shift.end == tick) }
}

// What each kind of trouble says about the tick at which it's reported.
spec fn is_real(
  area: Mountain,
  shifts: [Shift],
  tick: Int,
  now: Snapshot,
  trouble: Trouble,
) -> Bool {
  now.fits(area) and match trouble {
    :stranded(place) =>
      place < area.places.size and now.at_place[place] and not gets_home(area, now.stages, place)
    :refilled(route) => route < area.routes.size and now.is_refilled(route)
    :in_shadow(route) => route < area.routes.size
      and now.is_occupied(route)
      and area.routes[route].shadow is some(falls)
      and falls <= tick
    :stuck(lane) =>
      lane < shifts.size and shifts[lane].progress is :stuck and shifts[lane].end == tick
    :unfinished(route) => tick == area.dusk and route < area.routes.size and now.is_occupied(route)
    :late(lane) =>
      tick == area.dusk and lane < shifts.size and not is_home_by_dusk(area, shifts[lane])
  }
}

spec fn has_no_trouble(area: Mountain, shifts: [Shift], snapshots: [Snapshot]) -> Bool {
  snapshots.size == area.dusk + 1
    and (every tick, now in snapshots { all_is_well(area, shifts, tick, now) })
    and is_deserted(area, snapshots[area.dusk])
    and every shift in shifts { is_home_by_dusk(area, shift) }
}

pub fn play_out(area: Mountain, jobs: Plan) -> Evening {
  claim patrol.is_possible(area, result.schedule) and patrol.follows_plan(jobs, result.schedule)
  claim result.snapshots == skiers.until_dusk(area, result.schedule.closings)
  claim if result.verdict is :won(_) {
    every now in result.snapshots { everyone_has_a_way_home(area, now) }
  }

  claim if result.verdict is :won(_) {
    every tick, now in result.snapshots { shadows_are_empty(area, tick, now) }
  }

  claim if result.verdict is :won(_) { is_deserted(area, result.snapshots[area.dusk]) }
  claim if result.verdict is :won(_) { not has_jobs_to_place(area, jobs) }
  claim if result.verdict is :won(_) { closes_all_in_time(area, result.schedule.closings) }
  claim if result.verdict is :won(_) {
    every shift in result.schedule.shifts { is_home_by_dusk(area, shift) }
  }

  // With jobs still to place, the player is told that this is no trouble, so it must hide none.
  claim if result.verdict is :lost(_, :unfinished(_)) and has_jobs_to_place(area, jobs) {
    (every shift in result.schedule.shifts { is_home_by_dusk(area, shift) })
      and every tick, now in result.snapshots { skiers_are_safe(area, tick, now) }
  }

  // Whoever is called late really is, and is the topmost who is.
  claim if result.verdict is :lost(tick, :late(lane)) {
    tick == area.dusk
      and not is_home_by_dusk(area, result.schedule.shifts[lane])
      and every above in 0..lane { is_home_by_dusk(area, result.schedule.shifts[above]) }
  }

  claim if result.verdict is :lost(tick, :stranded(place)) {
    result.snapshots[tick].at_place[place]
      and not gets_home(area, result.snapshots[tick].stages, place)
  }

  claim (result.verdict is :won(_))
    == has_no_trouble(area, result.schedule.shifts, result.snapshots)

  claim if result.verdict is :won(points) {
    points == minutes_open(area, result.schedule.closings, area.routes.size)
  }

  // The trouble that's reported is real, and there was none before it.
  claim if result.verdict is :lost(tick, trouble) {
    tick <= area.dusk
      and is_real(area, result.schedule.shifts, tick, result.snapshots[tick], trouble)
      and every earlier in 0..tick {
        all_is_well(area, result.schedule.shifts, earlier, result.snapshots[earlier])
      }
  }

  // The player is told that the run fills again because skiers can still reach its top.
  claim if result.verdict is :lost(tick, :refilled(route)) {
    area.routes[route].kind is :open_run
      and result.snapshots[tick].at_place[area.routes[route].from]
  }

  claim if result.verdict is :lost(_, :stuck(lane)) {
    patrol.is_cut_off(area, result.schedule.closings, result.schedule.shifts[lane])
  }

  // Being out at dusk is told only if nothing else goes wrong then.
  claim if result.verdict is :lost(_, :unfinished(_) | :late(_)) {
    all_is_well(area, result.schedule.shifts, area.dusk, result.snapshots[area.dusk])
  }

  schedule = patrol.schedule(area, jobs)
  snapshots = skiers.until_dusk(area, schedule.closings)
  verdict = judge(area, jobs, schedule, snapshots)
  proof if verdict is :won(_) { a_win_is_in_time(area, schedule.closings, snapshots) }
  Evening { schedule, snapshots, verdict }
}

fn judge(area: Mountain, jobs: Plan, schedule: Schedule, snapshots: [Snapshot]) -> Verdict {
  proved require snapshots.size == area.dusk + 1
  proved require every now in snapshots { overlooks_nobody(area, now) }
  claim (result is :won(_)) == has_no_trouble(area, schedule.shifts, snapshots)
  claim if result is :lost(_, :unfinished(_)) and has_jobs_to_place(area, jobs) {
    (every shift in schedule.shifts { is_home_by_dusk(area, shift) })
      and every tick, now in snapshots { skiers_are_safe(area, tick, now) }
  }

  for tick, now in snapshots {
    // Getting this far means that no earlier tick had trouble.
    invariant every earlier in 0..tick {
      all_is_well(area, schedule.shifts, earlier, snapshots[earlier])
    }

    if trouble_at(area, schedule.shifts, tick, now) is some(trouble) { return :lost(tick, trouble) }
  }

  if trouble_at_dusk(area, jobs, schedule.shifts, snapshots[area.dusk]) is some(trouble) {
    return :lost(area.dusk, trouble)
  }

  :won(score(area, schedule.closings))
}

fn trouble_at(area: Mountain, shifts: [Shift], tick: Size, now: Snapshot) -> Trouble? {
  require now.fits(area)
  claim (result is none) == all_is_well(area, shifts, tick, now)
  claim if result is some(trouble) {
    is_real(area, shifts, tick, now, trouble) and trouble is not :unfinished(_) | :late(_)
  }

  if stranded_places(area, now).find(true) is some(place) { return :stranded(place) }
  for route in 0..area.routes.size {
    if now.is_refilled(route) { return :refilled(route) }
    if now.is_occupied(route) and area.routes[route].is_in_shadow(tick) { return :in_shadow(route) }
  }

  :stuck(try shifts.find_where(shift => shift.progress is :stuck and shift.end == tick))
}

// Places need no check here, since one that had a skier and a way home would fill a route.
fn trouble_at_dusk(area: Mountain, jobs: Plan, shifts: [Shift], now: Snapshot) -> Trouble? {
  claim if result is some(:unfinished(_)) and has_jobs_to_place(area, jobs) {
    every shift in shifts { is_home_by_dusk(area, shift) }
  }

  late = shifts.find_where(shift => shift.progress is not :home or shift.end > area.dusk)

  // A route with no job yet is bound to be unfinished, which mustn't hide a late patroller.
  if late is some(lane) and not jobs.unplaced_routes(area).is_empty() { return :late(lane) }
  for route in 0..area.routes.size {
    if now.is_occupied(route) { return :unfinished(route) }
  }

  :late(try late)
}

// Returns, for each place, whether it could hold a skier who has no way home.
pub fn stranded_places(area: Mountain, now: Snapshot) -> List<Bool> {
  require now.fits(area)
  claim result.size == area.places.size
  claim every place in 0..result.size {
    result[place] == (now.at_place[place] and not gets_home(area, now.stages, place))
  }

  has_way_home = places_with_way_home(area, now.stages)
  List.filled_by(area.places.size, place => now.at_place[place] and not has_way_home[place])
}

// Each run scores a point for every minute until its sweep begins.
fn score(area: Mountain, closings: [Size?]) -> Int {
  claim result == minutes_open(area, closings, area.routes.size)

  var minutes = 0
  for index, route in area.routes {
    invariant minutes == minutes_open(area, closings, index)

    start = closings[index] else panic("a winning plan closes every route")
    if route.kind.is_run { minutes += start * minutes_per_tick }
  }

  minutes
}

proof fn a_win_is_in_time(area: Mountain, closings: [Size?], snapshots: [Snapshot]) {
  require snapshots.size == area.dusk + 1
  require every tick, now in snapshots { keeps_time(area, closings, tick, now) }
  require every tick, now in snapshots { shadows_are_empty(area, tick, now) }
  require is_deserted(area, snapshots[area.dusk])
  claim closes_all_in_time(area, closings)

  prove every index, route in area.routes {
    if route.shadow is some(falls) and falls <= area.dusk {
      not snapshots[falls].is_occupied(index)
    }
  }
}

spec fn sweeps_no_run_sooner(area: Mountain, closings: [Size?], than: [Size?]) -> Bool {
  every index, route in area.routes {
    if route.kind.is_run and than.get(index) is some(some(earlier)) {
      closings.get(index) is some(some(start)) and start >= earlier
    }
  }
}

// Of two wins, one that sweeps no run sooner never scores less, whatever it does with the lifts.
pub proof fn keeping_runs_open_never_scores_less(area: Mountain, hasty: Plan, patient: Plan) {
  claim if play_out(area, hasty) returns first and play_out(area, patient) returns second {
    if first.verdict is :won(low)
        and second.verdict is :won(high)
        and sweeps_no_run_sooner(area, second.schedule.closings, first.schedule.closings) {
      low <= high
    }
  }
}
