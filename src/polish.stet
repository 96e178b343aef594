// Improves a winning plan until no single edit would score more, so that its score is a fair par.
import ./evening { play_out }
import ./mountain { Mountain }
import ./plan { Job, Plan }

// Returns none if the plan doesn't win to begin with.
pub fn improve(area: Mountain, take start: Plan) -> Plan? {
  var jobs = start
  loop {
    :won(score) = play_out(area, jobs).verdict else return none
    jobs = better_delay(area, jobs, score) else better_move(area, jobs, score) else return jobs
  }
}

// Every shorter delay is tried, as the player goes through those in typing the plan in.
fn better_delay(area: Mountain, jobs: Plan, score: Int) -> Plan? {
  for lane in 0..area.patrollers.size {
    for position, job in jobs.lane(lane) {
      for wait in 0..job.wait + 2 {
        changed = with_job(jobs, Job { ..job, wait }, position)
        if beats(area, changed, score) { return changed }
      }
    }
  }

  none
}

fn better_move(area: Mountain, jobs: Plan, score: Int) -> Plan? {
  for job in jobs.jobs {
    for lane in 0..area.patrollers.size {
      for position in 0..jobs.lane(lane).size + 1 {
        changed = with_job(jobs, Job { ..job, lane }, position)
        if beats(area, changed, score) { return changed }
      }
    }
  }

  none
}

fn with_job(take jobs: Plan, job: Job, position: Size) -> Plan {
  jobs.put(job, position)
  jobs
}

fn beats(area: Mountain, jobs: Plan, score: Int) -> Bool {
  play_out(area, jobs).verdict is :won(points) and points > score
}
