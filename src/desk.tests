import random
import ./builder
import ./edits { Change, Edit, lane_text }
import ./eight
import ./grade { Label }
import ./mountain { Mountain }
import ./resort
import ./samples

fn with_jobs(name: eight.Name, keys: Str) -> Desk {
  var work = Desk.new(eight.named(name))
  for key in keys.chars { work.press(key) }
  work
}

fn Desk.press(edit self, key: Char) {
  @place(@stage.area.route_with_key(key) else panic("there's no such route"))
}

// Writes out each lane, with a ^ at the cursor.
fn Desk.lanes(self) -> List<Text> {
  area = @stage.area
  List.filled_by(area.patrollers.size, lane => {
    jobs = @plan.lane(lane)
    if lane != @cursor.lane { return lane_text(area, jobs) }
    "{lane_text(area, jobs[..@cursor.passed])}^{lane_text(area, jobs[@cursor.passed..])}"
  })
}

test "a job goes after the cursor, and moves if it's already placed" {
  var work = with_jobs(:twin_bowls, "1ab")
  work.move_cursor(-2)
  work.press('c')
  expect work.lanes() == ["1c^ab", ""]
  work.press('1')
  expect work.lanes() == ["c1^ab", ""]
  work.change_wait(1)
  work.change_lane(1)
  work.press('1')
  expect work.lanes() == ["cab", ".1^"]
}

test "the selected job can be reordered, delayed and removed" {
  var work = with_jobs(:larch_hill, "1ab")
  work.reorder(1)
  work.reorder(-1)
  work.change_wait(-1)
  expect work.lanes() == ["1b^a"]
  for _ in 0..20 { work.change_wait(1) }
  expect work.lanes() == ["1......b^a"]
  work.remove()
  expect work.lanes() == ["1^a"]
}

test "undo skips a key that changed nothing" {
  var work = with_jobs(:larch_hill, "1bb")
  work.undo()
  expect work.lanes() == ["1^"]
}

test "only a win sets the best score, and a worse plan doesn't lower it" {
  expect with_jobs(:larch_hill, "1ab").best is none
  var work = with_jobs(:larch_hill, "1ba")
  expect work.best == 30
  work.change_wait(1)
  work.change_wait(-1)
  work.clear()
  expect work.best == 35
}

test "the clock follows the selected job, and stays between the start and dusk" {
  var work = with_jobs(:larch_hill, "1b")
  expect work.clock == 4
  work.move_cursor(-1)
  expect work.clock == 2
  for _ in 0..6 { work.change_wait(1) }
  work.step_clock(1)
  expect work.clock == 7
  work.move_cursor(-1)
  work.step_clock(-1)
  expect work.clock == 0
}

test "playing stops at the first trouble, and an edit pauses it" {
  var work = with_jobs(:larch_hill, "b")
  work.play_or_pause()
  expect work.clock == 0 and work.is_playing()
  work.play_one_tick()
  work.play_or_pause()
  work.play_one_tick()
  work.play_or_pause()
  expect work.clock == 1 and work.is_playing()
  for _ in 0..5 { work.play_one_tick() }
  expect work.clock == 2 and not work.is_playing()
  work.play_or_pause()
  work.undo()
  expect not work.is_playing()
}

test "edits keep every job that wasn't removed, and undo retraces them" (changes: List<Change>) {
  var work = with_jobs(:twin_bowls, ""), placed = Set<Int>(), history = List<List<Text>>()
  for change in changes {
    (before, was_selected) = (work.lanes(), work.selected())
    edits.apply(edit work, :change(change))
    if change is :place(route) { placed.add(route) }
    if change is :hint and work.selected() is some(job) { placed.add(job.route) }
    if change is :remove and was_selected is some(job) { _ = placed.swap_remove(job.route) }

    expect work.plan.jobs.map(job => Int(job.route)).sorted() == placed.keys().sorted()
    expect work.lanes().join("").count("^") == 1
    if work.lanes().join("/").replace("^", "") != before.join("/").replace("^", "") {
      history.push(before)
    }
  }

  while history.pop() is some(earlier) {
    work.undo()
    expect work.lanes() == earlier
  }
}

// Starting from a win, a few changes can make another, which an empty desk would seldom reach.
test "the best score is that of the best win that was ever on the desk" (steps: List<Edit>) {
  var work = with_jobs(:larch_hill, "1ba"), best = 30
  for step in steps {
    edits.apply(edit work, step)
    if play_out(work.stage.area, work.plan).verdict is :won(score) { best = max(best, score) }
    expect work.best == best
  }
}

test "clearing empties every lane, and can be undone" {
  var work = with_jobs(:twin_bowls, "1a")
  work.change_lane(1)
  work.press('2')
  work.clear()
  expect work.lanes() == ["^", ""]
  work.undo()
  expect work.lanes() == ["1a", "2^"]
}

test "a hint keeps a different job that was in its position, with its delay" {
  var work = with_jobs(:larch_hill, "b")
  work.change_wait(1)
  work.hint()
  expect work.lanes() == ["..1^.b"]
}

test "a hint moves a job that's later in the lane, or in another" {
  var work = with_jobs(:larch_hill, "ab1")
  work.hint()
  expect work.lanes() == ["..1^ab"]

  work = with_jobs(:twin_bowls, "a2b")
  work.change_lane(1)
  work.hint()
  expect work.lanes() == ["ab", "2^"]
}

test "a lane that begins with all of its known jobs gets no hint, whatever comes after" {
  var work = Desk.with_known_plan(eight.named(:twin_bowls))
  work.change_lane(0)
  work.press('2')
  work.move_cursor(-1)
  work.play_or_pause()
  before = work
  work.hint()
  expect work == before
}

// README.md's rule for `H`, on lanes that are plain lists. Returns the cursor, or none if there's
// no hint.
fn model_hint(edit lanes: List<List<Job>>, lane: Size, known: [Job]) -> Cursor? {
  if lanes[lane].first_items(known.size) == known { return none }
  var agreed = 0
  while lanes[lane].first_items(agreed + 1) == known[..agreed + 1] { agreed += 1 }
  for edit jobs in lanes { jobs.retain(job => job.route != known[agreed].route) }
  lanes[lane].insert(agreed, known[agreed])
  Cursor { lane, passed: agreed + 1 }
}

fn lanes_of(area: Mountain, jobs: Plan) -> List<List<Job>> {
  List.filled_by(area.patrollers.size, lane => jobs.lane(lane))
}

// Takes every hint, with the lanes in any order and the cursor anywhere in them.
fn expect_hints_lead_to_par(edit rng: random.Rng, stage: Puzzle) {
  area = stage.area
  start = match rng.below(3) {
    0 => Plan.new()
    1 => samples.near_miss(edit rng, stage)
    else => samples.any_plan(edit rng, area)
  }

  var work = Desk { stage: Frozen.of(stage), plan: start }, lanes = lanes_of(area, start)
  known = lanes_of(area, stage.known_plan)
  while lanes != known {
    work.change_lane(rng.below(lanes.size))
    work.move_cursor(-rng.between(0, work.cursor.passed))
    before = work
    work.hint()
    if model_hint(edit lanes, before.cursor.lane, known[before.cursor.lane]) is some(cursor) {
      expect lanes_of(area, work.plan) == lanes and work.cursor == cursor
      var undone = copy work
      undone.undo()
      expect (undone.plan, undone.cursor, undone.past) == (before.plan, before.cursor, before.past)
    } else {
      expect work == before
    }
  }

  expect work.evening().verdict == :won(stage.par)
}

test "from any plan, hints give one job at a time until it's the known plan" (seed: u64) {
  var rng = random.new(seed)
  for stage in resort.puzzles { expect_hints_lead_to_par(edit rng, stage) }
}

test "they do on a numbered mountain too" (label: Label, seed: u64) {
  var rng = random.new(seed)
  expect_hints_lead_to_par(edit rng, builder.build(label))
}
