// Finds a way to close a mountain, by working back from the moment when everyone is home.
//
// Going forward, closing one lift too soon can spoil the evening. Going back, each job only opens
// more of the mountain, so there's never a choice to undo. What this finds is only a proposal, for
// `play_out` to judge.
import random { Rng }
import ./mountain { Mountain, village }
import ./patrol
import ./plan { Job, Plan }

// A job, which starts `lead` ticks before the end.
data Entry { route: Size, lane: Size, lead: Int }

// The entries are in the order of their starts, and the whole evening takes `length` ticks.
pub type Timetable { entries: List<Entry>, pub readonly length: Int }

// Where a patroller is, `lead` ticks before the end.
data Position { place: Size = village, lead: Int = 0 }

const tries = 30

// Returns the shortest of several timetables, which leaves the player the least time to waste.
pub fn find(edit rng: Rng, area: Mountain) -> Timetable? {
  var found = List<Timetable>()
  for _ in 0..tries { found.push(work_back(edit rng, area) else continue) }
  found.min_by(times => (times.length, times.run_leads(area)))
}

// The smaller this is, the later the runs are swept.
fn Timetable.run_leads(self, area: Mountain) -> Int {
  @entries.sum(entry => if area.routes[entry.route].kind.is_run { entry.lead } else { 0 })
}

// Returns none if it wouldn't fit before dusk.
fn work_back(edit rng: Rng, area: Mountain) -> Timetable? {
  var positions = List.filled(area.patrollers.size, Position {}), entries = List<Entry>()
  while entries.size < area.routes.size {
    lane = positions.find_min_by(position => position.lead) else panic("there's a patroller")
    if positions[lane].lead >= area.dusk { return none }
    if previous_job(edit rng, area, entries, lane, positions[lane]) is some(entry) {
      entries.push(entry)
      positions[lane] = Position { place: area.routes[entry.route].from, lead: entry.lead }
    } else {
      positions[lane].lead += 1
    }
  }

  // Every lift is working when the patrollers set out from the village.
  var length = 0
  for position in positions {
    ticks = patrol.ticks_to(area, List.filled(area.routes.size, true), position.place)
    length = max(length, position.lead + try ticks[village])
  }

  if length > area.dusk { return none }
  Timetable { entries: entries.sorted_by(entry => -entry.lead), length }
}

// Chooses a job that a patroller could do just before getting to `next`, with little time lost.
fn previous_job(
  edit rng: Rng,
  area: Mountain,
  later: [Entry],
  lane: Size,
  next: Position,
) -> Entry? {
  var is_usable = area.routes.map(route => route.kind.is_run)
  for entry in later {
    if entry.lead - area.routes[entry.route].ticks <= next.lead { is_usable[entry.route] = true }
  }

  travel = patrol.ticks_to(area, is_usable, next.place)
  var choices = List<(Int, Entry)>()
  for index, route in area.routes {
    if later.any(entry => entry.route == index) { continue }

    // The skiers that it brings to its end have to be in time for the last job out of there.
    end = max(
      next.lead + (travel[route.to] else continue),
      last_exit(area, later, route.to) else continue,
    )
    choices.push((2 * end + rng.below(5), Entry { route: index, lane, lead: end + route.ticks }))
  }

  choices.min_by(choice => choice.0)?.1
}

// Returns the lead of the last job that leaves a place. Nobody has to leave the village.
fn last_exit(area: Mountain, entries: [Entry], place: Size) -> Int? {
  if place == village { return 0 }
  exits = entries.filter(entry => area.routes[entry.route].from == place)
  exits.map(entry => entry.lead).min()
}

// Returns whether a run would fill again without a gate, since skiers can still reach its top.
pub fn Timetable.needs_gate(self, area: Mountain, run: Size) -> Bool {
  sweep = @entries.first_where(entry => entry.route == run) else panic("every route has a job")
  @entries.any(entry => {
    route = area.routes[entry.route]
    route.to == area.routes[run].from and entry.lead - route.ticks < sweep.lead
  })
}

// Returns the plan whose delays keep to the timetable, ending at dusk. Patrollers choose their own
// way, so there's none if that makes one of them late for a job.
pub fn Timetable.plan(self, area: Mountain) -> Plan? {
  var jobs = Plan.new()
  for entry in @entries {
    job = Job { route: entry.route, lane: entry.lane }
    jobs.put(job, jobs.jobs.size)
    arrival = try patrol.schedule(area, jobs).closings[job.route]
    jobs.put(Job { ..job, wait: try Size.of(area.dusk - entry.lead - arrival) }, jobs.jobs.size)
  }

  jobs
}
