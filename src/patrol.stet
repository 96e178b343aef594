// Works out where a plan takes each patroller, and so when each route is closed. Skiers never hold
// a patroller up, so they aren't here.
part patrol_rules, proofs/patrol

import ./mountain { Mountain, village }
import ./plan { Job, Plan, has_no_route_twice }

// A patroller who travels by a route leaves it as it is. Waiting is for the job on that route.
pub type Activity = travel | wait | close

pub data Leg { activity: Activity, route: Size, start: Size, end: Size }

pub type Progress = working | home | stuck

// One patroller's evening, which has got as far as `place` at tick `end`. `jobs_left` is in order.
pub data Shift {
  legs: List<Leg> = [],
  place: Size,
  end: Size = 0,
  jobs_left: List<Job>,
  progress: Progress = :working,
}

// `closings` has the tick at which each route's closing job starts, if it ever does. A schedule may
// run on past dusk.
pub data Schedule { shifts: List<Shift>, closings: List<Size?> }

pub fn schedule(area: Mountain, jobs: Plan) -> Schedule {
  claim is_possible(area, result)
  claim follows_plan(jobs, result)
  claim closes_only_planned_routes(jobs, result.closings)
  claim every shift in result.shifts {
    if shift.progress is :stuck { is_cut_off(area, result.closings, shift) }
  }

  var shifts = List.filled_by(area.patrollers.size, lane => Shift {
    place: area.patrollers[lane].post,
    jobs_left: jobs.lane(lane),
  })

  var closings = List<Size?>.filled(area.routes.size, none)

  // The patroller who is furthest behind always moves next, so every earlier closing is known.
  spec var clock = 0
  while furthest_behind(shifts) is some(lane) {
    // `clock` is the time of the latest move, so a new closing can't undo a ride already taken.
    invariant every shift in shifts { is_up_to(shift, clock) }
    invariant every other, shift in shifts { is_unbroken(area, area.patrollers[other].post, shift) }
    invariant every shift in shifts { travels_by_working_routes(area, closings, shift) }
    invariant every other, shift in shifts {
      works_through(shift, jobs.jobs.filter(job => job.lane == other))
    }

    invariant every other, shift in shifts { has_only_fresh_jobs(jobs, other, shift, closings) }
    invariant closings_are_made(shifts, closings) and closes_only_planned_routes(jobs, closings)

    // These last because a closing time never changes.
    invariant every shift in shifts {
      jobs_are_recorded(shift, closings)
        and if shift.progress is :stuck { is_cut_off(area, closings, shift) }
    }

    spec clock = shifts[lane].end
    spec (left, known) = (shifts[lane].jobs_left, closings)
    shifts[lane].advance(area, edit closings)

    // Only this lane's next job can have been done, and no other job is for its route.
    prove every job in jobs.jobs {
      closings.get(job.route) == known.get(job.route)
        or (left.first() == job and shifts[lane].jobs_left == left[1..])
    }

    prove has_only_fresh_jobs(jobs, lane, shifts[lane], closings)

    // So a closing time never changes once it's set.
    prove keeps_closings(known, closings)
  }

  Schedule { shifts, closings }
}

// Returns none once the patroller is home or stuck.
pub fn Shift.leg_at(self, tick: Size) -> Leg? {
  @legs.first_where(leg => leg.start <= tick < leg.end)
}

fn furthest_behind(shifts: [Shift]) -> Size? {
  claim (result is none) == every shift in shifts { shift.progress is not :working }
  claim if result is some(lane) {
    lane < shifts.size and shifts[lane].progress is :working and every shift in shifts {
      if shift.progress is :working { shifts[lane].end <= shift.end }
    }
  }

  lane = try shifts.find_min_by(shift => (shift.progress is not :working, shift.end))
  if shifts[lane].progress is :working { lane } else { none }
}

// Does the next job if it starts here. Otherwise goes one route toward it, or toward home.
fn Shift.advance(edit self, area: Mountain, edit closings: List<Size?>) {
  proved require closings.size == area.routes.size, @progress is :working
  claim every jobs: List<Job> {
    if works_through(old self, jobs) { works_through(self, jobs) }
  }

  claim every post: Size {
    if is_unbroken(area, post, old self) { is_unbroken(area, post, self) }
  }

  claim if jobs_are_recorded(old self, old closings) and keeps_closings(old closings, closings) {
    jobs_are_recorded(self, closings)
  }

  claim if @progress is :stuck { is_cut_off(area, closings, self) }
  claim if is_up_to(old self, old @end) { is_up_to(self, old @end) }
  claim if travels_by_working_routes(area, old closings, old self)
      and is_up_to(old self, old @end) {
    travels_by_working_routes(area, closings, self)
  }

  claim closings.size == (old closings).size and every route, closing in closings {
    closing == (old closings)[route]
      or (closing is some(start)
        and start >= old @end
        and (old @jobs_left).first()?.route == route
        and @jobs_left == (old @jobs_left)[1..])
  }

  next = @jobs_left.first()
  goal = if next is some(job) { area.routes[job.route].from } else { village }
  if @place != goal {
    match first_route(area, usable_routes(area, closings, @end), @place, goal) {
      some(route) => @follow(area, :travel, route)
      none => @progress = :stuck
    }
  } else if next is some(job) {
    @wait_for(job)
    closings[job.route] = @end
    @follow(area, :close, job.route)
    _ = @jobs_left.remove(0)
  } else {
    @progress = :home
  }
}

fn Shift.wait_for(edit self, job: Job) {
  if job.wait == 0 { return }
  @legs.push(Leg { activity: :wait, route: job.route, start: @end, end: @end + job.wait })
  @end += job.wait
}

fn Shift.follow(edit self, area: Mountain, activity: Activity, route: Size) {
  arrival = @end + area.routes[route].ticks
  @legs.push(Leg { activity, route, start: @end, end: arrival })
  @place = area.routes[route].to
  @end = arrival
}

// Patrollers can pass any gate, and can ride a lift up to and including its last chair.
fn usable_routes(area: Mountain, closings: [Size?], now: Size) -> List<Bool> {
  claim result.size == area.routes.size
  claim every route in 0..result.size { result[route] == can_take(area, closings, route, now) }

  List.filled_by(area.routes.size, route => {
    area.routes[route].kind.is_run or not (closings[route] is some(closed) and closed < now)
  })
}

// Returns the first route of the quickest way. A tie goes to the route that's listed first.
fn first_route(area: Mountain, is_usable: [Bool], from: Size, goal: Size) -> Size? {
  require is_usable.size == area.routes.size
  claim if result is some(route) {
    route < area.routes.size and is_usable[route] and area.routes[route].from == from
  }

  claim if result is none {
    every way: List<Size> {
      if leads(area, way, from, goal) {
        any route in way { is_usable.get(route) != true }
      }
    }
  }

  ticks_left = ticks_to(area, is_usable, goal)
  prove every way: List<Size> {
    if leads(area, way, from, goal) and every route in way { is_usable.get(route) != false } {
      ticks_left[from] is not none
    }
  } by {
    no_way_is_missed(area, is_usable, ticks_left, way, from, goal)
  }

  quickest = try ticks_left[from]
  for index, route in area.routes {
    if is_usable[index] and route.from == from and ticks_left[route.to] == quickest - route.ticks {
      return index
    }
  }

  panic("a place that has a way to the goal has a first route")
}

// Returns how long each place is from the goal, by the Bellman-Ford method.
pub fn ticks_to(area: Mountain, is_usable: [Bool], goal: Size) -> List<Int?> {
  claim is_settled(area, is_usable, result) and result[goal] is not none

  var best = List<Int?>.filled(area.places.size, none)
  best[goal] = 0
  loop {
    var has_improved = false
    for index, route in area.routes {
      if not is_usable[index] { continue }
      ticks = route.ticks + (best[route.to] else continue)
      if best[route.from] is some(known) and known <= ticks { continue }
      best[route.from] = ticks
      has_improved = true
    }

    if not has_improved { return best }
  }
}
