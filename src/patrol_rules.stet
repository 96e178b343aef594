// What a schedule has to be, said without looking at how it's worked out.
part of patrol

// Where a patroller who started at `post` is, after the first `count` of these legs.
spec fn place_after(area: Mountain, post: Size, legs: [Leg], count: Int) -> Size? {
  if count == 0 { return post }
  leg = try legs.get(count - 1)
  route = try area.routes.get(leg.route)
  if leg.activity is :wait { route.from } else { route.to }
}

spec fn time_after(legs: [Leg], count: Int) -> Int {
  if legs.get(count - 1) is some(leg) { leg.end } else { 0 }
}

// Each leg begins where and when the one before it ended, and takes its route from end to end.
spec fn is_unbroken(area: Mountain, post: Size, shift: Shift) -> Bool {
  place_after(area, post, shift.legs, shift.legs.size) == shift.place
    and time_after(shift.legs, shift.legs.size) == shift.end
    and every index, leg in shift.legs {
      leg.route < area.routes.size
        and place_after(area, post, shift.legs, index) == area.routes[leg.route].from
        and time_after(shift.legs, index) == leg.start
        and (leg.activity is :wait or leg.end == leg.start + area.routes[leg.route].ticks)
    }
}

// A patroller can always ski a run, and can ride a lift until its last chair has left.
spec fn can_take(area: Mountain, closings: [Size?], route: Int, tick: Int) -> Bool {
  area.routes.get(route)?.kind is some(:open_run | :gated_run)
    or not (closings.get(route) is some(some(last_chair)) and last_chair < tick)
}

spec fn travels_by_working_routes(area: Mountain, closings: [Size?], shift: Shift) -> Bool {
  every leg in shift.legs {
    if leg.activity is :travel { can_take(area, closings, leg.route, leg.start) }
  }
}

pub spec fn is_possible(area: Mountain, done: Schedule) -> Bool {
  done.shifts.size == area.patrollers.size
    and done.closings.size == area.routes.size
    and every lane, shift in done.shifts {
      is_unbroken(area, area.patrollers[lane].post, shift)
        and travels_by_working_routes(area, done.closings, shift)
    }
}
