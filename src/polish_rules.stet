// What it means that no single edit beats a plan.
part of polish

// With this job put at this position, the plan doesn't win more than `par`.
pub spec fn is_no_better(area: Mountain, jobs: Plan, job: Job, position: Int, par: Int) -> Bool {
  if Size.of(position) is some(at) {
    if verdict_with(area, jobs, job, at) returns verdict {
      not (verdict is :won(score) and score > par)
    }
  }
}

// Shortening one delay, or making it a tick longer, never wins more than `par`.
pub spec fn no_delay_beats(area: Mountain, jobs: Plan, par: Int) -> Bool {
  every lane in 0..area.patrollers.size {
    every position, job in jobs.lane(lane) {
      every wait: Size {
        if wait <= job.wait + 1 { is_no_better(area, jobs, Job { ..job, wait }, position, par) }
      }
    }
  }
}

// Nor does moving one job, with its delay, to any position in any lane.
pub spec fn no_move_beats(area: Mountain, jobs: Plan, par: Int) -> Bool {
  every job in jobs.jobs {
    every lane in 0..area.patrollers.size {
      no_position_beats(area, jobs, Job { ..job, lane }, par)
    }
  }
}

pub spec fn no_position_beats(area: Mountain, jobs: Plan, job: Job, par: Int) -> Bool {
  every position in 0..jobs.lane(job.lane).size + 1 { is_no_better(area, jobs, job, position, par) }
}
