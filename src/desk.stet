// The player's work on one mountain: the plan, the cursor in its lanes, the time that's being
// looked at, and the best score so far.
part proofs/desk

import ./evening { Evening, play_out }
import ./plan { Job, Plan, jobs_except }
import ./puzzle { Puzzle }

// `passed` is how many of the lane's jobs are before the cursor. The last of those is selected, and
// a new job goes after it.
pub data Cursor { lane: Size = 0, passed: Size = 0 }

type Playback = following_cursor | playing | paused

data Draft { plan: Plan, cursor: Cursor }

pub type Desk {
  pub readonly stage: Frozen<Puzzle>,
  pub readonly plan: Plan = Plan.new(),
  pub readonly cursor: Cursor = Cursor {},
  pub readonly clock: Size = 0,
  playback: Playback = :following_cursor,
  pub readonly best: Int? = none,
  // The screen copies the whole game at each key, so the steps to undo are shared.
  past: List<Frozen<Draft>> = [],
}
  // A plan that loses scores nothing, and a worse win doesn't lower the best score.
  claim every method {
    @best == old @best
      or (play_out(@stage.area, @plan).verdict is :won(score)
        and @best == score
        and not ((old @best) is some(before) and before >= score))
  }

  // A job is only lost when the player asks for that. `adopt` takes the plan that it's given.
  claim every method except [remove, clear, undo, adopt] { keeps_every_job(old @plan, @plan) }

spec fn keeps_every_job(before: Plan, after: Plan) -> Bool {
  every job in before.jobs { after.jobs.any(kept => kept.route == job.route) }
}

// The jobs for all other routes are still there, with the same order, lanes and delays, and none is
// new.
spec fn changes_only(route: Size, before: Plan, after: Plan) -> Bool {
  jobs_except(route, after.jobs) == jobs_except(route, before.jobs) and every job: Job {
    if job.route != route { after.jobs.has(job) == before.jobs.has(job) }
  }
}

spec fn changes_at_most(selected: Job?, before: Plan, after: Plan) -> Bool {
  if selected is some(job) { changes_only(job.route, before, after) } else { after == before }
}

// Both lanes have the same jobs, with the same delays, before this position.
spec fn agree_before(position: Int, mine: [Job], known: [Job]) -> Bool {
  position <= mine.size
    and position <= known.size
    and every i in 0..position { mine[i] == known[i] }
}

pub fn Desk.new(stage: Puzzle) -> Desk {
  claim result.best is none

  Desk { stage: Frozen.of(stage) }
}

// Returns a desk on which to look through the known plan.
pub fn Desk.with_known_plan(stage: Puzzle) -> Desk {
  Desk { stage: Frozen.of(stage), plan: stage.known_plan }
}

pub fn Desk.evening(self) -> Evening { play_out(@stage.area, @plan) }

pub fn Desk.stars(self) -> Size {
  claim (result == 0) == (@best is none)
  claim (result == 3) == (@best is some(score) and score >= @stage.par)

  if @best is some(score) { @stage.stars(score) } else { 0 }
}

pub fn Desk.has_something_to_lose(self) -> Bool {
  not @plan.jobs.is_empty() or @best is not none or not @past.is_empty()
}

pub fn Desk.selected(self) -> Job? {
  claim (result is none) == (@cursor.passed == 0)
  claim if result is some(job) { @plan.jobs.has(job) and job.lane == @cursor.lane }

  if @cursor.passed == 0 { none } else { @plan.lane(@cursor.lane)[@cursor.passed - 1] }
}

// The cursor goes to the end of the lane, since that's where most jobs are added.
pub fn Desk.change_lane(edit self, step: Int) {
  lane = (@cursor.lane + step).floor_mod(@stage.area.patrollers.size)
  @cursor = Cursor { lane, passed: @plan.lane(lane).size }
  @follow_cursor()
}

pub fn Desk.move_cursor(edit self, step: Int) {
  passed = @cursor.passed + step
  if 0 <= passed <= @plan.lane(@cursor.lane).size { @cursor.passed = passed }
  @follow_cursor()
}

// Puts a route's job after the cursor. A job that's already in the plan moves, with its wait.
pub fn Desk.place(edit self, route: Size) {
  claim changes_only(route, old @plan, @plan)
  claim @plan.jobs.any(job => job.route == route and job.lane == old @cursor.lane)
  claim every job in old @plan.jobs {
    if job.route == route { @plan.jobs.has(Job { ..job, lane: old @cursor.lane }) }
  }

  position = @plan.lane(@cursor.lane)[..@cursor.passed].count(job => job.route != route)
  wait = if @plan.job_for(route) is some(job) { job.wait } else { 0 }
  @put(Job { route, lane: @cursor.lane, wait }, position)
}

// Moves the selected job earlier or later in its lane.
pub fn Desk.reorder(edit self, step: Int) {
  claim every job: Job { @plan.jobs.has(job) == (old @plan.jobs).has(job) }
  claim changes_at_most((old self).selected(), old @plan, @plan)

  job = @selected() else return
  position = @cursor.passed - 1 + step
  if 0 <= position < @plan.lane(job.lane).size { @put(job, position) }
}

// A wait that lasted until dusk could never be part of a win, so they stop short of that.
pub fn Desk.change_wait(edit self, step: Int) {
  claim changes_at_most((old self).selected(), old @plan, @plan)
  claim if (old self).selected() is some(job) {
    any delayed in @plan.jobs {
      delayed.route == job.route
        and delayed.lane == job.lane
        and delayed.wait
          == job.wait + if 0 <= job.wait + step < @stage.area.dusk { step } else { 0 }
    }
  }

  job = @selected() else return
  wait = job.wait + step
  if 0 <= wait < @stage.area.dusk { @put(Job { ..job, wait }, @cursor.passed - 1) }
}

// Puts in the known plan's job at the first position where the cursor's lane differs from it. A
// different job that was there moves along, since only the player may remove one.
pub fn Desk.hint(edit self) {
  spec had = (old @plan).lane(old @cursor.lane)
  spec known = (old @stage).known_plan.lane(old @cursor.lane)
  claim if agree_before(known.size, had, known) { self == old self }
  claim every position, job in known {
    if agree_before(position, had, known) and had.get(position) != job {
      changes_only(job.route, old @plan, @plan)
        and agree_before(position + 1, @plan.lane(job.lane), known)
        and @cursor == Cursor { lane: old @cursor.lane, passed: position + 1 }
    }
  }

  claim if self != old self and old @cursor.lane < @stage.area.patrollers.size {
    @past.last() is some(earlier) and earlier.plan == old @plan and earlier.cursor == old @cursor
  }

  mine = @plan.lane(@cursor.lane)
  for position, job in @stage.known_plan.lane(@cursor.lane) {
    if mine.get(position) != job {
      proof agreed_jobs_stay(position, mine, known)
      return @put(job, position)
    }
  }
}

pub fn Desk.remove(edit self) {
  claim changes_at_most((old self).selected(), old @plan, @plan)
  claim every job: Job {
    @plan.jobs.has(job) == ((old @plan.jobs).has(job) and (old self).selected() != job)
  }

  job = @selected() else return
  var changed = @plan
  changed.remove(job.route)
  @adopt(changed, Cursor { lane: job.lane, passed: @cursor.passed - 1 })
}

pub fn Desk.clear(edit self) { @adopt(Plan.new(), Cursor {}) }

pub fn Desk.undo(edit self) {
  claim if (old @past).last() is some(earlier) {
    @plan == earlier.plan and @cursor == earlier.cursor
  }

  earlier = @past.pop() else return
  (@plan, @cursor) = (earlier.plan, earlier.cursor)
  @follow_cursor()
}

fn Desk.put(edit self, job: Job, position: Size) {
  var changed = @plan
  changed.put(job, position)
  @adopt(changed, Cursor { lane: job.lane, passed: position + 1 })
}

// Every edit ends here. One that leaves the lanes as they were isn't a step to undo.
fn Desk.adopt(edit self, take changed: Plan, cursor: Cursor) {
  claim @plan == old changed and @cursor == cursor
  claim every lane in 0..@stage.area.patrollers.size {
    if @plan.lane(lane) != (old @plan).lane(lane) {
      @past.last() is some(earlier) and earlier.plan == old @plan and earlier.cursor == old @cursor
    }
  }

  claim @best == match play_out(@stage.area, @plan).verdict {
    :won(score) => max(score, (old @best) else score)
    :lost(_, _) => old @best
  }

  for lane in 0..@stage.area.patrollers.size {
    if changed.lane(lane) != @plan.lane(lane) {
      @past.push(Frozen.of(Draft { plan: @plan, cursor: @cursor }))
      break
    }
  }

  (@plan, @cursor) = (changed, cursor)
  if @evening().verdict is :won(score) { @best = max(score, @best else score) }
  @follow_cursor()
}

// Sets the clock to when the selected job is over, or to when its patroller gets stuck.
fn Desk.follow_cursor(edit self) {
  (@clock, @playback) = (0, :following_cursor)
  job = @selected() else return
  schedule = @evening().schedule
  end = match schedule.closings[job.route] {
    some(start) => start + @stage.area.routes[job.route].ticks
    none => schedule.shifts[job.lane].end
  }

  @clock = min(end, @stage.area.dusk)
}

pub fn Desk.step_clock(edit self, step: Int) {
  @pause_at((@clock + step).clamp(0, @stage.area.dusk))
}

pub fn Desk.go_to_outcome(edit self) { @pause_at(@outcome_tick()) }

pub fn Desk.is_following_cursor(self) -> Bool { @playback is :following_cursor }

pub fn Desk.is_playing(self) -> Bool { @playback is :playing }

// Playing goes on from a pause, and otherwise starts from the beginning.
pub fn Desk.play_or_pause(edit self) {
  if @is_playing() { return @pause_at(@clock) }
  if @playback is :following_cursor or @clock >= @outcome_tick() { @clock = 0 }
  @play_from(@clock)
}

pub fn Desk.play_one_tick(edit self) {
  if @is_playing() { @play_from(@clock + 1) }
}

// Returns the time of the first trouble, or dusk if there's none.
fn Desk.outcome_tick(self) -> Size {
  if @evening().verdict is :lost(tick, _) { tick } else { @stage.area.dusk }
}

fn Desk.play_from(edit self, tick: Size) {
  (@clock, @playback) = (tick, if tick < @outcome_tick() { :playing } else { :paused })
}

fn Desk.pause_at(edit self, tick: Size) { (@clock, @playback) = (tick, :paused) }
