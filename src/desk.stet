// The player's work on one mountain: the plan, the cursor in its lanes, and the best score so far.
import ./evening { Evening, play_out }
import ./plan { Job, Plan }
import ./puzzle { Puzzle }

// `passed` is how many of the lane's jobs are before the cursor. The last of those is selected, and
// a new job goes after it.
pub data Cursor { lane: Size = 0, passed: Size = 0 }

data Draft { plan: Plan, cursor: Cursor }

pub type Desk {
  pub readonly stage: Frozen<Puzzle>,
  pub readonly plan: Plan = Plan.new(),
  pub readonly cursor: Cursor = Cursor {},
  pub readonly best: Int? = none,
  // The screen copies the whole game at each key, so the steps to undo are shared.
  past: List<Frozen<Draft>> = [],
}

pub fn Desk.new(stage: Puzzle) -> Desk { Desk { stage: Frozen.of(stage) } }

pub fn Desk.evening(self) -> Evening { play_out(@stage.area, @plan) }

pub fn Desk.selected(self) -> Job? {
  if @cursor.passed == 0 { none } else { @plan.lane(@cursor.lane)[@cursor.passed - 1] }
}

// The cursor goes to the end of the lane, since that's where most jobs are added.
pub fn Desk.change_lane(edit self, step: Int) {
  lane = (@cursor.lane + step).floor_mod(@stage.area.patrollers.size)
  @cursor = Cursor { lane, passed: @plan.lane(lane).size }
}

pub fn Desk.move_cursor(edit self, step: Int) {
  passed = @cursor.passed + step
  if 0 <= passed <= @plan.lane(@cursor.lane).size { @cursor.passed = passed }
}

// Puts a route's job after the cursor. A job that's already in the plan moves, with its wait.
pub fn Desk.place(edit self, route: Size) {
  position = @plan.lane(@cursor.lane)[..@cursor.passed].count(job => job.route != route)
  wait = if @plan.job_for(route) is some(job) { job.wait } else { 0 }
  @put(Job { route, lane: @cursor.lane, wait }, position)
}

// Moves the selected job earlier or later in its lane.
pub fn Desk.reorder(edit self, step: Int) {
  job = @selected() else return
  position = @cursor.passed - 1 + step
  if 0 <= position < @plan.lane(job.lane).size { @put(job, position) }
}

// A wait that lasted until dusk could never be part of a win, so they stop short of that.
pub fn Desk.change_wait(edit self, step: Int) {
  job = @selected() else return
  wait = job.wait + step
  if 0 <= wait < @stage.area.dusk { @put(Job { ..job, wait }, @cursor.passed - 1) }
}

pub fn Desk.remove(edit self) {
  job = @selected() else return
  var changed = @plan
  changed.remove(job.route)
  @adopt(changed, Cursor { lane: job.lane, passed: @cursor.passed - 1 })
}

pub fn Desk.clear(edit self) { @adopt(Plan.new(), Cursor {}) }

pub fn Desk.undo(edit self) {
  earlier = @past.pop() else return
  (@plan, @cursor) = (earlier.plan, earlier.cursor)
}

fn Desk.put(edit self, job: Job, position: Size) {
  var changed = @plan
  changed.put(job, position)
  @adopt(changed, Cursor { lane: job.lane, passed: position + 1 })
}

// Every edit ends here. One that leaves the lanes as they were isn't a step to undo.
fn Desk.adopt(edit self, take changed: Plan, cursor: Cursor) {
  for lane in 0..@stage.area.patrollers.size {
    if changed.lane(lane) != @plan.lane(lane) {
      @past.push(Frozen.of(Draft { plan: @plan, cursor: @cursor }))
      break
    }
  }

  (@plan, @cursor) = (changed, cursor)
  if @evening().verdict is :won(score) { @best = max(score, @best else score) }
}
