// What a player can do at a desk, for the tests to generate, carry out and read back.
import ./desk { Desk }
import ./mountain { Mountain }
import ./plan { Job, Plan }
import ./puzzle { Puzzle }

pub type Step = Int where -1 <= it <= 1

// With so few routes, the same job is often come back to. A smaller mountain's are counted round.
type RouteIndex = Int where 0 <= it <= 5

// These work on the cursor, or on one job.
pub type Change =
  | place(RouteIndex)
  | lane(Step)
  | move(Step)
  | reorder(Step)
  | wait(Step)
  | remove
  | hint

pub type Edit = change(Change) | undo | clear

pub fn apply(edit work: Desk, made: Edit) {
  match made {
    :change(:place(route)) => work.place(route % work.stage.area.routes.size)
    :change(:lane(step)) => work.change_lane(step)
    :change(:move(step)) => work.move_cursor(step)
    :change(:reorder(step)) => work.reorder(step)
    :change(:wait(step)) => work.change_wait(step)
    :change(:remove) => work.remove()
    :change(:hint) => work.hint()
    :undo => work.undo()
    :clear => work.clear()
  }
}

// Clears the desk, and makes this plan on it a job at a time.
pub fn enter(edit work: Desk, jobs: Plan) {
  work.clear()
  for job in jobs.jobs {
    work.change_lane(job.lane - work.cursor.lane)
    work.place(job.route)
    work.change_wait(job.wait)
  }
}

// Writes a lane's jobs as `plan.written` reads them, as in "..1ba".
pub fn lane_text(area: Mountain, jobs: [Job]) -> Text {
  jobs.map(job => "{".".repeat(job.wait)}{area.key(job.route)}").join("")
}

// From an empty plan, asks for hints in each lane until they change nothing.
pub fn expect_par_by_hints(stage: Puzzle) {
  var work = Desk.new(stage), hints = 0
  for lane in 0..stage.area.patrollers.size {
    loop {
      before = work.plan
      work.hint()
      if work.plan == before { break }
      hints += 1
      expect work.plan.jobs.size == hints
    }

    expect work.plan.lane(lane) == stage.known_plan.lane(lane)
    work.change_lane(1)
  }

  expect work.evening().verdict == :won(stage.par) and work.best == stage.par
}
