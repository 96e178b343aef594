// What a new mountain has to be like, written from the ticket's words and with none of the
// builder's code.
import extra/tui { Frame }
import ./chart { Cell, Chart }
import ./desk { Desk }
import ./evening { Evening, play_out }
import ./grade { Label }
import ./map_view
import ./mountain { Mountain, Route, clock_time, village }
import ./plan { Job, Plan }
import ./puzzle { Puzzle }

fn leads(routes: [Route], from: Size, to: Size) -> Bool {
  var reached: List<Size> = [from], at = 0
  while at < reached.size {
    place = reached[at]
    for route in routes {
      if route.from == place { reached.push_unique(route.to) }
    }

    at += 1
  }

  reached.has(to)
}

pub fn is_far_valley(area: Mountain, place: Size) -> Bool {
  not leads(area.routes.filter(route => route.kind.is_run), place, village)
}

pub fn expect_all_joined(area: Mountain) {
  for place in 0..area.places.size {
    expect leads(area.routes, village, place) and leads(area.routes, place, village)
  }
}

// The maps on a screen of 80 by 24: the menu's, and the one beside the list of jobs.
pub fn smallest_maps(area: Mountain) -> List<Chart> {
  [Chart { columns: 48, rows: 15 }, Chart { columns: 45, rows: 17 - area.patrollers.size }]
}

pub fn expect_clear_routes(area: Mountain) {
  for sheet in smallest_maps(area) {
    marks = area.places.map(place => sheet.point(place).cell())
    for route in area.routes {
      drop = marks[route.to].row - marks[route.from].row
      if route.kind.is_run { expect drop > 0 }
      if route.kind is :lift { expect drop < 0 }
    }

    expect_no_mark_crossed(area, sheet)
  }

  tall_or_wide = [(45, 30), (45, 51), (45, 200), (125, 14), (165, 16), (500, 14), (165, 50)]
  for (columns, rows) in tall_or_wide { expect_no_mark_crossed(area, Chart { columns, rows }) }
}

// Each route meets the marks of its own ends, and no others, even between two of its points.
pub fn expect_no_mark_crossed(area: Mountain, sheet: Chart) {
  for route in area.routes {
    cells = sheet.track(area, route).map(point => point.cell())
    for index, place in area.places {
      is_end = index == route.from or index == route.to
      expect passes_over(cells, sheet.point(place).cell()) == is_end
    }
  }
}

fn passes_over(cells: [Cell], mark: Cell) -> Bool {
  for step in 1..cells.size {
    (from, to) = (cells[step - 1], cells[step])
    if min(from.column, to.column) <= mark.column <= max(from.column, to.column)
        and min(from.row, to.row) <= mark.row <= max(from.row, to.row) {
      return true
    }
  }

  false
}

// Checks that all of the writing is on the map, so that none can be covering any other.
pub fn expect_nothing_hidden(size: (Int, Int), area: Mountain, played: Evening, tick: Size) {
  var frame = Frame.new(size)
  map_view.draw(edit frame, area, played, tick)
  var rest = frame.text()
  for place in area.places {
    expect rest.count(place.name) == 1
    next = rest.cut_text(place.name).1?.char_list().first()
    expect next is not some('a'..='z' | '0'..='9')
    rest = rest.replace(place.name, "")
  }

  for route in 0..area.routes.size { expect rest.count("{area.key(route)}") == 1 }
  for patroller in area.patrollers { expect rest.count(patroller.name.first_bytes(1)) == 1 }
  expect count_any(rest, "●○!⌂") == area.places.size
  expect count_any(rest, "←↖↑↗→↘↓↙×") == area.routes.size
  expect rest.count("‡") == area.routes.count(route => route.kind is :gated_run)
  expect rest.count("◐") == area.routes.count(route => route.shadow is not none)
  if played.verdict is :won(_) { expect not rest.contains("!") }
}

fn count_any(text: Str, marks: Str) -> Int { marks.char_list().sum(mark => text.count("{mark}")) }

pub fn expect_good_names(area: Mountain) {
  names = area.places.map(place => place.name)
    + area.routes.map(route => route.name)
    + area.patrollers.map(patroller => patroller.name)
  expect Set.of(names).size == names.size and area.places[village].name == "Village"
  for name in names { expect 2 <= name.size <= 12 }
}

fn plan_of(lanes: [List<Job>]) -> Plan {
  var jobs = Plan.new()
  for lane, listed in lanes {
    for job in listed { jobs.put(Job { ..job, lane }, jobs.jobs.size) }
  }

  jobs
}

// Returns the plans that differ from this one by five minutes in one delay, or by one job moved.
fn one_edit_from(area: Mountain, jobs: Plan) -> List<Plan> {
  lanes = List.filled_by(area.patrollers.size, lane => jobs.lane(lane))
  var plans = List<Plan>()
  for lane, listed in lanes {
    for position, job in listed {
      for step in [-1, 1] {
        var delayed = copy lanes
        delayed[lane][position].wait = Size.of(job.wait + step) else continue
        plans.push(plan_of(delayed))
      }

      var rest = copy lanes
      _ = rest[lane].remove(position)
      for other in 0..rest.size {
        for gap in 0..=rest[other].size {
          var moved = copy rest
          moved[other].insert(gap, job)
          plans.push(plan_of(moved))
        }
      }
    }
  }

  plans
}

pub fn expect_no_cheap_gain(area: Mountain, jobs: Plan) {
  :won(par) = play_out(area, jobs).verdict else panic("{area.name}'s plan loses")
  for edited in one_edit_from(area, jobs) {
    expect not (play_out(area, edited).verdict is :won(score) and score > par)
  }
}

fn expect_grade(label: Label, area: Mountain) {
  (patrollers, routes) = (area.patrollers.size, area.routes.size)
  shadows = area.routes.count(route => route.shadow is not none)
  links = area.routes.count(route => route.kind is :linking_lift)
  match label.level {
    :blue => expect 1 <= patrollers <= 2 and 6 <= routes <= 8 and shadows == 0 and links == 0
    :red => expect patrollers == 2 and 9 <= routes <= 11 and 1 <= shadows <= 2
    :black => expect patrollers == 3 and 12 <= routes <= 14 and 1 <= shadows <= 3 and links >= 1
  }
}

fn expect_good_timing(stage: Puzzle) {
  area = stage.area
  played = play_out(area, stage.known_plan)
  expect played.verdict == :won(stage.par) and clock_time(area.dusk) <= "16:30"
  expect played.schedule.shifts.any(shift => area.dusk - shift.end <= 1)
  for lane in 0..area.patrollers.size { expect stage.known_plan.jobs.any(job => job.lane == lane) }
  for index, route in area.routes {
    falls = route.shadow else continue
    expect route.kind.is_run and area.dusk - falls >= 2
    expect played.schedule.closings[index] is some(start) and falls - (start + route.ticks) <= 1
    expect area.routes.count(other => other.shadow == falls) == 1
  }
}

// Types the known plan in a key at a time. No plan on the way may score more than it does.
fn expect_par_by_hand(stage: Puzzle) {
  var work = Desk.new(stage)
  for lane in 0..stage.area.patrollers.size {
    for job in stage.known_plan.lane(lane) {
      work.place(stage.area.route_with_key(stage.area.key(job.route)) else panic("it has a key"))
      for _ in 0..job.wait { work.change_wait(1) }
    }

    work.change_lane(1)
  }

  expect work.evening().verdict == :won(stage.par) and work.best == stage.par
}

// From an empty plan, asks for hints in each lane until they change nothing.
pub fn expect_par_by_hints(stage: Puzzle) {
  var work = Desk.new(stage), hints = 0
  for lane in 0..stage.area.patrollers.size {
    loop {
      before = work.plan
      work.hint()
      if work.plan == before { break }
      hints += 1
      expect work.plan.jobs.size == hints
    }

    expect work.plan.lane(lane) == stage.known_plan.lane(lane)
    work.change_lane(1)
  }

  expect work.evening().verdict == :won(stage.par) and work.best == stage.par
}

fn expect_whole_maps(stage: Puzzle) {
  area = stage.area
  played = play_out(area, stage.known_plan)
  for sheet in smallest_maps(area) {
    for tick in 0..=area.dusk {
      expect_nothing_hidden((sheet.columns, sheet.rows), area, played, tick)
    }
  }
}

// Checks all that the ticket asks of one mountain, short of the screen around its map.
pub fn expect_all_kept(label: Label, stage: Puzzle) {
  area = stage.area
  expect_grade(label, area)
  expect_all_joined(area)
  expect_clear_routes(area)
  expect_good_names(area)
  expect area.routes.any(route => route.kind is :gated_run)
  expect area.routes.any(route => route.kind is :open_run)
  expect area.places.any(place => stage.lesson.contains(place.name))
  for index, place in area.places {
    expect stage.lesson.contains(place.name) == is_far_valley(area, index)
  }

  for route in 0..area.routes.size { expect area.key(route) is 'a'..='m' | '1'..='9' }
  expect_good_timing(stage)
  expect_no_cheap_gain(area, stage.known_plan)
  expect_par_by_hand(stage)
  expect_par_by_hints(stage)
  expect_whole_maps(stage)
}
