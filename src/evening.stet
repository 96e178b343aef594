// Plays a plan out until dusk, and judges it.
part evening_rules, proofs/evening

import ./mountain { Mountain, minutes_per_tick, village }
import ./patrol { Schedule, Shift }
import ./plan { Plan }
import ./skiers { Snapshot, afternoon, fills_from_the_top, keeps_time, overlooks_nobody }
import ./way_home { gets_home, places_with_way_home }

pub type Trouble =
  | stranded(place: Size)    // It could hold a skier, and has no way home.
  | refilled(route: Size)    // A skier could have entered it after its sweep began.
  | in_shadow(route: Size)   // It could hold a skier after its shadow has fallen.
  | stuck(lane: Size)        // The patroller can't get to their next job, or home.
  | unfinished(route: Size)  // It could hold a skier at dusk.
  | late(lane: Size)         // The patroller isn't home at dusk.

// A plan is lost at its first trouble.
pub type Verdict = won(score: Int) | lost(tick: Size, trouble: Trouble)

// There's a snapshot for each tick from 0 to dusk, even after the plan is lost.
pub data Evening { schedule: Schedule, snapshots: List<Snapshot>, verdict: Verdict }

pub fn play_out(area: Mountain, jobs: Plan) -> Evening {
  // The evening is this plan's: the patrollers follow it, and the skiers follow their closings.
  claim patrol.is_possible(area, result.schedule) and patrol.follows_plan(jobs, result.schedule)
  claim result.snapshots == skiers.until_dusk(area, result.schedule.closings)

  // These two carry the promise. A plan wins just when it has no trouble, so every skier always has
  // a way home, nobody is in a shadow, and everyone is home at dusk. Any other plan is lost at a
  // real trouble, with none before it.
  claim (result.verdict is :won(_))
    == has_no_trouble(area, result.schedule.shifts, result.snapshots)

  claim if result.verdict is :lost(tick, trouble) {
    is_first_trouble(area, result.schedule.shifts, result.snapshots, tick, trouble)
  }

  // A win also has a job for every route, ends each in time, and scores the runs' open minutes.
  claim if result.verdict is :won(_) { not has_jobs_to_place(area, jobs) }
  claim if result.verdict is :won(_) { closes_all_in_time(area, result.schedule.closings) }
  claim if result.verdict is :won(points) { points == minutes_open(area, result.schedule.closings) }

  // The rest back up what the player is told of a loss. A run fills again because skiers can still
  // reach its top.
  claim if result.verdict is :lost(tick, :refilled(route)) {
    area.routes[route].kind is :open_run
      and result.snapshots[tick].at_place[area.routes[route].from]
  }

  // A patroller is stuck because no lift leads on.
  claim if result.verdict is :lost(_, :stuck(lane)) {
    patrol.is_cut_off(area, result.schedule.closings, result.schedule.shifts[lane])
  }

  // Of several patrollers who are late, the topmost is named.
  claim if result.verdict is :lost(_, :late(lane)) {
    every above in 0..lane { is_home_by_dusk(area, result.schedule.shifts[above]) }
  }

  // With jobs still to place, an unfinished route is called no trouble, so it must hide none.
  claim if result.verdict is :lost(_, :unfinished(_)) and has_jobs_to_place(area, jobs) {
    (every shift in result.schedule.shifts { is_home_by_dusk(area, shift) })
      and every tick, now in result.snapshots { skiers_are_safe(area, tick, now) }
  }

  schedule = patrol.schedule(area, jobs)
  snapshots = skiers.until_dusk(area, schedule.closings)
  verdict = judge(area, jobs, schedule, snapshots)
  proof if verdict is :won(_) { a_win_is_in_time(area, schedule.closings, snapshots) }
  proof if verdict is :lost(tick, :refilled(route)) {
    a_first_refill_is_from_the_top(area, schedule.closings, snapshots, tick, route)
  }

  Evening { schedule, snapshots, verdict }
}

fn judge(area: Mountain, jobs: Plan, schedule: Schedule, snapshots: [Snapshot]) -> Verdict {
  proved require snapshots.size == area.dusk + 1
  proved require every now in snapshots { overlooks_nobody(area, now) }
  claim (result is :won(_)) == has_no_trouble(area, schedule.shifts, snapshots)
  claim if result is :lost(_, :unfinished(_)) and has_jobs_to_place(area, jobs) {
    (every shift in schedule.shifts { is_home_by_dusk(area, shift) })
      and every tick, now in snapshots { skiers_are_safe(area, tick, now) }
  }

  claim if result is :lost(tick, trouble) {
    is_first_trouble(area, schedule.shifts, snapshots, tick, trouble)
  }

  claim if result is :lost(_, :late(lane)) {
    every above in 0..lane { is_home_by_dusk(area, schedule.shifts[above]) }
  }

  for tick, now in snapshots {
    // Getting this far means that no earlier tick had trouble.
    invariant every earlier in 0..tick {
      all_is_well(area, schedule.shifts, earlier, snapshots[earlier])
    }

    if trouble_at(area, schedule.shifts, tick, now) is some(trouble) { return :lost(tick, trouble) }
  }

  if trouble_at_dusk(area, jobs, schedule.shifts, snapshots[area.dusk]) is some(trouble) {
    return :lost(area.dusk, trouble)
  }

  :won(score(area, schedule.closings))
}

fn trouble_at(area: Mountain, shifts: [Shift], tick: Size, now: Snapshot) -> Trouble? {
  require now.fits(area)
  claim (result is none) == all_is_well(area, shifts, tick, now)
  claim if result is some(trouble) {
    is_real(area, shifts, tick, now, trouble) and trouble is not :unfinished(_) | :late(_)
  }

  if stranded_places(area, now).find(true) is some(place) { return :stranded(place) }
  for route in 0..area.routes.size {
    if now.is_refilled(route) { return :refilled(route) }
    if now.is_occupied(route) and area.routes[route].is_in_shadow(tick) { return :in_shadow(route) }
  }

  :stuck(try shifts.find_where(shift => shift.progress is :stuck and shift.end == tick))
}

// Places need no check here, since one that had a skier and a way home would fill a route.
fn trouble_at_dusk(area: Mountain, jobs: Plan, shifts: [Shift], now: Snapshot) -> Trouble? {
  claim if result is some(:unfinished(_)) and has_jobs_to_place(area, jobs) {
    every shift in shifts { is_home_by_dusk(area, shift) }
  }

  late = shifts.find_where(shift => shift.progress is not :home or shift.end > area.dusk)

  // A route with no job yet is bound to be unfinished, which mustn't hide a late patroller.
  if late is some(lane) and not jobs.unplaced_routes(area).is_empty() { return :late(lane) }
  for route in 0..area.routes.size {
    if now.is_occupied(route) { return :unfinished(route) }
  }

  :late(try late)
}

// Returns, for each place, whether it could hold a skier who has no way home.
pub fn stranded_places(area: Mountain, now: Snapshot) -> List<Bool> {
  require now.fits(area)
  claim result.size == area.places.size
  claim every place in 0..result.size {
    result[place] == (now.at_place[place] and not gets_home(area, now.stages, place))
  }

  has_way_home = places_with_way_home(area, now.stages)
  List.filled_by(area.places.size, place => now.at_place[place] and not has_way_home[place])
}

// Each run scores a point for every minute until its sweep begins.
fn score(area: Mountain, closings: [Size?]) -> Int {
  claim result == minutes_open(area, closings)

  var minutes = 0
  for index, route in area.routes {
    start = closings[index] else panic("a winning plan closes every route")
    if route.kind.is_run { minutes += start * minutes_per_tick }
  }

  minutes
}
