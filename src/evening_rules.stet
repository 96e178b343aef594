// What a verdict and a score have to mean, said without looking at how they're worked out.
part of evening

spec fn everyone_has_a_way_home(area: Mountain, now: Snapshot) -> Bool {
  now.fits(area) and every place in 0..area.places.size {
    if now.at_place[place] { gets_home(area, now.stages, place) }
  }
}

spec fn shadows_are_empty(area: Mountain, tick: Int, now: Snapshot) -> Bool {
  now.fits(area) and every index, route in area.routes {
    if route.shadow is some(falls) and falls <= tick { not now.is_occupied(index) }
  }
}

// Nobody is stranded or in a shadow, and no run has filled again.
spec fn skiers_are_safe(area: Mountain, tick: Int, now: Snapshot) -> Bool {
  everyone_has_a_way_home(area, now)
    and shadows_are_empty(area, tick, now)
    and every route in 0..area.routes.size { not now.is_refilled(route) }
}

spec fn is_deserted(area: Mountain, now: Snapshot) -> Bool {
  now.fits(area)
    and (every route in 0..area.routes.size { not now.is_occupied(route) })
    and (every place in 0..area.places.size {
      if now.at_place[place] { place == village }
    })
}

spec fn is_home_by_dusk(area: Mountain, shift: Shift) -> Bool {
  shift.progress is :home and shift.end <= area.dusk
}

// Every route's job is over by dusk, and by the time that its shadow falls.
spec fn closes_all_in_time(area: Mountain, closings: [Size?]) -> Bool {
  closings.size == area.routes.size and every index, route in area.routes {
    closings[index] is some(start)
      and start + route.ticks <= area.dusk
      and if route.shadow is some(falls) { start + route.ticks <= falls }
  }
}

// The minutes for which the runs are open, all told. A tick is five minutes.
spec fn minutes_open(area: Mountain, closings: [Size?]) -> Int {
  range_list(0, area.routes.size).sum(route => {
    is_run = area.routes.get(route)?.kind is some(:open_run | :gated_run)
    if is_run and closings.get(route) is some(some(start)) { 5 * start } else { 0 }
  })
}

pub spec fn has_jobs_to_place(area: Mountain, jobs: Plan) -> Bool {
  any route in 0..area.routes.size { not jobs.jobs.any(job => job.route == route) }
}

// Nothing goes wrong during this tick, for a skier or for a patroller.
spec fn all_is_well(area: Mountain, shifts: [Shift], tick: Int, now: Snapshot) -> Bool {
  skiers_are_safe(area, tick, now)
    and every shift in shifts { not (shift.progress is :stuck and shift.end == tick) }
}

// What each kind of trouble says about the tick at which it's reported.
spec fn is_real(
  area: Mountain,
  shifts: [Shift],
  tick: Int,
  now: Snapshot,
  trouble: Trouble,
) -> Bool {
  now.fits(area) and match trouble {
    :stranded(place) =>
      place < area.places.size and now.at_place[place] and not gets_home(area, now.stages, place)
    :refilled(route) => route < area.routes.size and now.is_refilled(route)
    :in_shadow(route) => route < area.routes.size
      and now.is_occupied(route)
      and area.routes[route].shadow is some(falls)
      and falls <= tick
    :stuck(lane) =>
      lane < shifts.size and shifts[lane].progress is :stuck and shifts[lane].end == tick
    :unfinished(route) => tick == area.dusk and route < area.routes.size and now.is_occupied(route)
    :late(lane) =>
      tick == area.dusk and lane < shifts.size and not is_home_by_dusk(area, shifts[lane])
  }
}

// The trouble is real, and there was none before it. Being out at dusk comes after all other kinds.
spec fn is_first_trouble(
  area: Mountain,
  shifts: [Shift],
  snapshots: [Snapshot],
  tick: Size,
  trouble: Trouble,
) -> Bool {
  tick < snapshots.size
    and is_real(area, shifts, tick, snapshots[tick], trouble)
    and (every earlier in 0..tick { all_is_well(area, shifts, earlier, snapshots[earlier]) })
    and if trouble is :unfinished(_) | :late(_) { all_is_well(area, shifts, tick, snapshots[tick]) }
}

spec fn has_no_trouble(area: Mountain, shifts: [Shift], snapshots: [Snapshot]) -> Bool {
  snapshots.size == area.dusk + 1
    and (every tick, now in snapshots { all_is_well(area, shifts, tick, now) })
    and is_deserted(area, snapshots[area.dusk])
    and every shift in shifts { is_home_by_dusk(area, shift) }
}

spec fn sweeps_no_run_sooner(area: Mountain, closings: [Size?], than: [Size?]) -> Bool {
  every index, route in area.routes {
    if route.kind.is_run and than.get(index) is some(some(earlier)) {
      closings.get(index) is some(some(start)) and start >= earlier
    }
  }
}

// Of two wins, one that sweeps no run sooner never scores less, whatever it does with the lifts.
pub proof fn keeping_runs_open_never_scores_less(area: Mountain, hasty: Plan, patient: Plan) {
  claim if play_out(area, hasty) returns first and play_out(area, patient) returns second {
    if first.verdict is :won(low)
        and second.verdict is :won(high)
        and sweeps_no_run_sooner(area, second.schedule.closings, first.schedule.closings) {
      low <= high
    }
  }
}
