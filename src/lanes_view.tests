import random
import ./resort

// Some of these plans end long after dusk, and any job of the last lane to be edited is selected.
fn any_desk(edit rng: random.Rng) -> Desk {
  var work = Desk.new(resort.puzzles[rng.below(resort.puzzles.size)])
  area = work.stage.area
  for _ in 0..rng.between(1, 2 * area.routes.size) {
    work.change_lane(rng.below(area.patrollers.size))
    work.place(rng.below(area.routes.size))
    if rng.below(2) == 0 { work.change_wait(rng.below(area.dusk)) }
  }

  work.move_cursor(-rng.below(work.cursor.passed))
  work
}

// Returns the times, the ruler and then each lane.
fn drawn_rows(work: Desk, columns: Int) -> List<Text> {
  var frame = Frame.new((columns, ruler_rows + work.stage.area.patrollers.size))
  draw(edit frame, work, work.evening())
  frame.runs().map(row => row.map(run => run.text).join("").pad_end(columns))
}

fn column_of(row: Str, word: Str) -> Int {
  row[..row.find_bytes(word) else panic("{word} isn't shown")].char_count()
}

test "after an edit, the selected job is in sight, and each time is whole" (seed: u64) {
  var rng = random.new(seed)
  work = any_desk(edit rng)
  (area, rows) = (work.stage.area, drawn_rows(work, rng.between(80, 200)))
  job = work.selected() else panic("a job is selected")
  expect rows[ruler_rows + job.lane].contains("▸{area.key(job.route)}")

  times = List.filled_by(area.dusk, tick => clock_time(tick))
  for word in rows[0].words() { expect word == "dusk" or times.has(word) }
}

test "while the clock is moved, the whole evening is shown, each thing at its time" (seed: u64) {
  var rng = random.new(seed)
  var work = any_desk(edit rng)
  (area, played) = (work.stage.area, work.evening())
  match rng.below(3) {
    0 => work.step_clock(rng.between(-area.dusk, area.dusk))
    1 => work.go_to_outcome()
    else => work.play_or_pause()
  }

  // A time's colon is above its tick, and so is the u of dusk.
  rows = drawn_rows(work, rng.between(80, 200))
  (first, last) = (column_of(rows[0], "15:00") + 2, column_of(rows[0], "dusk") + 1)
  for tick in 0..=area.dusk {
    column = first + (last - first) * tick / area.dusk
    time = clock_time(tick)
    if rows[0].contains(time) { expect column_of(rows[0], time) + 2 == column }

    mark = rows[1].char_list()[column]
    is_trouble =
      played.verdict is :lost(at, trouble) and at == tick and trouble is not :unfinished(_)
    expect (mark == '▼') == (tick == work.clock)
    expect mark == '▼' or (mark == '!') == is_trouble
    expect mark is '▼' | '!' or (mark == '◐') == area.routes.any(route => route.shadow == tick)
    for job in work.plan.jobs {
      if played.schedule.closings[job.route] == tick {
        expect rows[ruler_rows + job.lane].char_list()[column + 1] == area.key(job.route)
      }
    }
  }
}
