// What a schedule has to be, said without looking at how it's worked out.
part of patrol

// Where a patroller who started at `post` is, after the first `count` of these legs.
spec fn place_after(area: Mountain, post: Size, legs: [Leg], count: Int) -> Size? {
  if count == 0 { return post }
  leg = try legs.get(count - 1)
  route = try area.routes.get(leg.route)
  if leg.activity is :wait { route.from } else { route.to }
}

spec fn time_after(legs: [Leg], count: Int) -> Int {
  if legs.get(count - 1) is some(leg) { leg.end } else { 0 }
}

// Each leg begins where and when the one before it ended, and takes its route from end to end.
spec fn is_unbroken(area: Mountain, post: Size, shift: Shift) -> Bool {
  place_after(area, post, shift.legs, shift.legs.size) == shift.place
    and time_after(shift.legs, shift.legs.size) == shift.end
    and every index, leg in shift.legs {
      leg.route < area.routes.size
        and place_after(area, post, shift.legs, index) == area.routes[leg.route].from
        and time_after(shift.legs, index) == leg.start
        and (leg.activity is :wait or leg.end == leg.start + area.routes[leg.route].ticks)
    }
}

// A patroller can always ski a run, and can ride a lift until its last chair has left.
spec fn can_take(area: Mountain, closings: [Size?], route: Int, tick: Int) -> Bool {
  area.routes.get(route)?.kind is some(:open_run | :gated_run)
    or not (closings.get(route) is some(some(last_chair)) and last_chair < tick)
}

spec fn travels_by_working_routes(area: Mountain, closings: [Size?], shift: Shift) -> Bool {
  every leg in shift.legs {
    if leg.activity is :travel { can_take(area, closings, leg.route, leg.start) }
  }
}

pub spec fn is_possible(area: Mountain, done: Schedule) -> Bool {
  opaque
  done.shifts.size == area.patrollers.size
    and done.closings.size == area.routes.size
    and every lane, shift in done.shifts {
      is_unbroken(area, area.patrollers[lane].post, shift)
        and travels_by_working_routes(area, done.closings, shift)
    }
}

// These legs do just these jobs, in order. Apart from travel, they have only each job's delay and
// then the job itself.
spec fn carries_out(legs: [Leg], jobs: [Job]) -> Bool {
  leg = legs.last() else return jobs.is_empty()
  earlier = legs[..legs.size - 1]
  if leg.activity is :travel { return carries_out(earlier, jobs) }
  job = jobs.last() else return false
  if leg.activity is :wait or leg.route != job.route { return false }
  if job.wait == 0 { return carries_out(earlier, jobs[..jobs.size - 1]) }
  delay = earlier.last() else return false
  delay.activity is :wait
    and delay.route == job.route
    and delay.end == delay.start + job.wait
    and carries_out(earlier[..earlier.size - 1], jobs[..jobs.size - 1])
}

// The patroller has done all of `jobs` that aren't left, and is home only in the village with none.
spec fn works_through(shift: Shift, jobs: [Job]) -> Bool {
  done = jobs.size - shift.jobs_left.size
  done >= 0
    and carries_out(shift.legs, jobs[..done])
    and shift.jobs_left == jobs[done..]
    and if shift.progress is :home { shift.place == village and shift.jobs_left.is_empty() }
}

spec fn closes(shift: Shift, route: Int, tick: Int) -> Bool {
  any leg in shift.legs {
    leg.activity is :close and leg.route == route and leg.start == tick
  }
}

spec fn jobs_are_recorded(shift: Shift, closings: [Size?]) -> Bool {
  every leg in shift.legs {
    if leg.activity is :close {
      closings.get(leg.route) is some(some(start)) and start == leg.start
    }
  }
}

// A route has a closing time only if a patroller sets out to close it then.
spec fn closings_are_made(shifts: [Shift], closings: [Size?]) -> Bool {
  every route, closing in closings {
    if closing is some(start) {
      any shift in shifts { closes(shift, route, start) }
    }
  }
}

pub spec fn follows_plan(jobs: Plan, done: Schedule) -> Bool {
  opaque
  closings_are_made(done.shifts, done.closings) and every lane, shift in done.shifts {
    shift.progress is :home | :stuck
      and works_through(shift, jobs.jobs.filter(job => job.lane == lane))
      and jobs_are_recorded(shift, done.closings)
  }
}

pub spec fn closes_only_planned_routes(jobs: Plan, closings: [Size?]) -> Bool {
  every route, closing in closings { closing is none or jobs.jobs.any(job => job.route == route) }
}

// Taking these routes one after another goes from `from` to `goal`.
spec fn leads(area: Mountain, way: [Size], from: Int, goal: Int) -> Bool {
  first = way.first() else return from == goal
  route = area.routes.get(first) else return false
  route.from == from and leads(area, way[1..], route.to, goal)
}

// The start of the patroller's next job, or home if they have none left.
spec fn next_goal(area: Mountain, shift: Shift) -> Size? {
  job = shift.jobs_left.first() else return village
  area.routes.get(job.route)?.from
}

// Every way on from where the patroller is needs a lift whose last chair has left.
pub spec fn is_cut_off(area: Mountain, closings: [Size?], shift: Shift) -> Bool {
  goal = next_goal(area, shift) else return false
  every way: List<Size> {
    if leads(area, way, shift.place, goal) {
      any route in way { not can_take(area, closings, route, shift.end) }
    }
  }
}
