// Improves a winning plan until no single edit would score more, so that its score is a fair par.
part polish_rules

import ./evening { Verdict, play_out }
import ./mountain { Mountain }
import ./plan { Job, Plan }

// Returns none if the plan doesn't win to begin with.
pub fn improve(area: Mountain, take start: Plan) -> Plan? {
  claim if result is some(best) {
    play_out(area, best).verdict is :won(par)
      and no_delay_beats(area, best, par)
      and no_move_beats(area, best, par)
  }

  var jobs = start
  loop {
    :won(score) = play_out(area, jobs).verdict else return none
    jobs = better_delay(area, jobs, score) else better_move(area, jobs, score) else return jobs
  }
}

// Every shorter delay is tried, as the player goes through those in typing the plan in.
fn better_delay(area: Mountain, jobs: Plan, score: Int) -> Plan? {
  claim if result is none { no_delay_beats(area, jobs, score) }

  for lane in 0..area.patrollers.size {
    for position, job in jobs.lane(lane) {
      for wait in 0..job.wait + 2 {
        delayed = Job { ..job, wait }
        if beats(area, jobs, delayed, position, score) { return with_job(jobs, delayed, position) }
      }
    }
  }

  none
}

fn better_move(area: Mountain, jobs: Plan, score: Int) -> Plan? {
  claim if result is none { no_move_beats(area, jobs, score) }

  for job in jobs.jobs {
    for lane in 0..area.patrollers.size {
      if better_position(area, jobs, Job { ..job, lane }, score) is some(better) { return better }
    }
  }

  none
}

fn better_position(area: Mountain, jobs: Plan, job: Job, score: Int) -> Plan? {
  claim if result is none { no_position_beats(area, jobs, job, score) }

  for position in 0..jobs.lane(job.lane).size + 1 {
    if beats(area, jobs, job, position, score) { return with_job(jobs, job, position) }
  }

  none
}

fn with_job(take jobs: Plan, job: Job, position: Size) -> Plan {
  jobs.put(job, position)
  jobs
}

fn verdict_with(area: Mountain, jobs: Plan, job: Job, position: Size) -> Verdict {
  play_out(area, with_job(jobs, job, position)).verdict
}

fn beats(area: Mountain, jobs: Plan, job: Job, position: Size, score: Int) -> Bool {
  claim result or is_no_better(area, jobs, job, position, score)

  verdict_with(area, jobs, job, position) is :won(points) and points > score
}
