// The player's plan: which patroller closes which route, in what order, and after what wait.
part proofs/plan

import ./mountain { Mountain }

// A lane is a patroller's position in the mountain's list. The patroller goes to the start of the
// route, waits there for `wait` ticks, and then closes it.
pub data Job { route: Size, lane: Size, wait: Size = 0 }

// Only the order of the jobs within each lane matters.
pub type Plan { pub readonly jobs: List<Job> = [] }
  // No route is closed twice.
  claim every i in 0..@jobs.size {
    every j in 0..i { @jobs[i].route != @jobs[j].route }
  }

pub fn Plan.new() -> Plan { Plan {} }

pub spec fn has_no_route_twice(jobs: [Job]) -> Bool {
  every i in 0..jobs.size {
    every j in 0..i { jobs[i].route != jobs[j].route }
  }
}

pub spec fn jobs_except(route: Size, jobs: [Job]) -> [Job] {
  jobs.filter(job => job.route != route)
}

pub fn Plan.lane(self, lane: Size) -> List<Job> {
  claim has_no_route_twice(result)
  claim every job: Job { result.has(job) == (@jobs.has(job) and job.lane == lane) }

  @jobs.filter(job => job.lane == lane)
}

pub fn Plan.job_for(self, route: Size) -> Job? { @jobs.first_where(job => job.route == route) }

pub fn Plan.unplaced_routes(self, area: Mountain) -> List<Size> {
  claim result.is_empty()
    == every route in 0..area.routes.size { @jobs.any(job => job.route == route) }

  var routes = List<Size>()
  for route in 0..area.routes.size {
    if @job_for(route) is none { routes.push(route) }
  }

  routes
}

pub fn Plan.remove(edit self, route: Size) {
  claim jobs_except(route, @jobs) == jobs_except(route, old @jobs)
  claim every job: Job {
    @jobs.has(job) == ((old @jobs).has(job) and job.route != route)
  }

  if @jobs.find_where(job => job.route == route) is some(at) { _ = @jobs.remove(at) }
}

// Puts a job at a position in its lane, or at the end if the lane is shorter than that. It replaces
// any other job for its route, which isn't counted in the position.
pub fn Plan.put(edit self, job: Job, position: Size) {
  claim @jobs.has(job)
  claim jobs_except(job.route, @jobs) == jobs_except(job.route, old @jobs)
  claim every other: Job {
    if other.route != job.route { @jobs.has(other) == (old @jobs).has(other) }
  }

  spec others = jobs_except(job.route, (old self).lane(job.lane))
  claim if position <= others.size {
    @lane(job.lane) == others[..position] + [job] + others[position..]
  }

  @remove(job.route)
  proof filter_all(@jobs, other => other.route != job.route)
  proof removing_goes_by_lane(old @jobs, job.route, job.lane)
  prove in_lane(job.lane, @jobs) == others
  var at = 0, passed = 0
  while at < @jobs.size and passed < position {
    invariant passed == in_lane(job.lane, @jobs[..at]).size

    if @jobs[at].lane == job.lane { passed += 1 }
    at += 1
  }

  proof inserting_goes_by_lane(@jobs, at, job)
  @jobs.insert(at, job)
}

// Reads a plan that's written in the program, with a text for each lane. That has the keys of its
// jobs, and a dot for each tick of waiting, as in "..1ba".
pub fn written(area: Mountain, lanes: [Str]) -> Plan {
  require lanes.size <= area.patrollers.size

  var plan = Plan.new()
  for lane, keys in lanes {
    var wait = 0
    for key in keys.chars {
      if key == '.' {
        wait += 1
      } else {
        route = area.route_with_key(key) else panic("{area.name} has no route {key}")
        plan.put(Job { route, lane, wait }, plan.jobs.size)
        wait = 0
      }
    }
  }

  plan
}
