// What the proofs in patrol.stet keep track of along the way.
part of patrol

// The patroller has set out on no travel after `clock`, and has nothing left to do before it.
spec fn is_up_to(shift: Shift, clock: Int) -> Bool {
  (shift.progress is not :working or clock <= shift.end) and every leg in shift.legs {
    if leg.activity is :travel { leg.start <= clock }
  }
}

// The jobs that are left are this lane's, and none of their routes has been closed.
spec fn has_only_fresh_jobs(jobs: Plan, lane: Int, shift: Shift, closings: [Size?]) -> Bool {
  has_no_route_twice(shift.jobs_left) and every job in shift.jobs_left {
    jobs.jobs.has(job) and job.lane == lane and closings.get(job.route) is not some(some(_))
  }
}

spec fn keeps_closings(before: [Size?], after: [Size?]) -> Bool {
  before.size == after.size
    and every route, closing in before { closing is none or after[route] == closing }
}

// A place has a time if a usable route leads from it to a place that has one.
spec fn is_settled(area: Mountain, is_usable: [Bool], best: [Int?]) -> Bool {
  best.size == area.places.size and every index, route in area.routes {
    if is_usable.get(index) != false and best[route.to] is not none { best[route.from] is not none }
  }
}

proof fn no_way_is_missed(
  area: Mountain,
  is_usable: [Bool],
  best: [Int?],
  way: [Size],
  from: Size,
  goal: Size,
) {
  require is_settled(area, is_usable, best), goal < best.size, best[goal] is not none
  require leads(area, way, from, goal), every route in way { is_usable.get(route) != false }
  claim from < best.size and best[from] is not none

  if way.first() is some(first) {
    no_way_is_missed(area, is_usable, best, way[1..], area.routes[first].to, goal)
  }
}
