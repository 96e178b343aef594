// Lemmas for the claims in plan.stet.
part of plan

spec fn in_lane(lane: Size, jobs: [Job]) -> [Job] { jobs.filter(job => job.lane == lane) }

proof fn removing_goes_by_lane(jobs: [Job], route: Size, lane: Size) {
  claim in_lane(lane, jobs_except(route, jobs)) == jobs_except(route, in_lane(lane, jobs))
}

proof fn inserting_goes_by_lane(jobs: [Job], at: Size, job: Job) {
  require at <= jobs.size

  spec others = in_lane(job.lane, jobs)
  spec position = in_lane(job.lane, jobs[..at]).size
  claim position <= others.size
    and in_lane(job.lane, jobs[..at] + [job] + jobs[at..])
      == others[..position] + [job] + others[position..]
}
