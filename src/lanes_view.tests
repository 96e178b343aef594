import random
import ./eight
import ./reading { lane, ruler }
import ./sitting { left, screen }

// Some of these plans end long after dusk, and any job of the last lane to be edited is selected.
fn any_desk(edit rng: random.Rng) -> Desk {
  var work = Desk.new(eight.any_one(edit rng))
  area = work.stage.area
  for _ in 0..rng.between(1, 2 * area.routes.size) {
    work.change_lane(rng.below(area.patrollers.size))
    work.place(rng.below(area.routes.size))
    if rng.below(2) == 0 { work.change_wait(rng.below(area.dusk)) }
  }

  work.move_cursor(-rng.below(work.cursor.passed))
  work
}

// Returns the times, the ruler and then each lane.
fn drawn_rows(work: Desk, columns: Int) -> List<Text> {
  var frame = Frame.new((columns, ruler_rows + work.stage.area.patrollers.size))
  draw(edit frame, work, work.evening())
  frame.runs().map(row => row.map(run => run.text).join("").pad_end(columns))
}

fn column_of(row: Str, word: Str) -> Int {
  row[..row.find_bytes(word) else panic("{word} isn't shown")].char_count()
}

// Returns the minutes of delay that a player would read for a job, from the dots before it or the
// number after it. That's none if the job is out of sight, or says that it's cut short.
fn shown_delay(row: Str, key: Char) -> Int? {
  (before, rest) = row.replace("▸{key}", "▏{key}").cut_text("▏{key}")
  label = (try rest).cut_text("▏").0.cut_text("▸").0.cut_text("│").0.cut(' ').0
  if label.ends_with("…") { return none }
  if label.starts_with("+") {
    return label[1..].to_int() else panic("{label} isn't a delay")
  }

  chars = before.char_list()
  start = chars.find_last_where(char => char is not '·' | ' ') else 0
  5 * chars[start..].count(char => char == '·')
}

test "a lane shows travel, waits and jobs" {
  expect lane(screen(:larch_hill, "b++"), "Ada") == "▸Ada↗··▸bMeadow↘⌂"
  expect lane(screen(:larch_hill, "1ab"), "Ada") == "▸Ada▏1LarchChair↘▏a✗▸b│"
}

test "a job that's never reached shows its delay" {
  delayed = screen(:larch_hill, "1ab+++")
  expect lane(delayed, "Ada").contains("✗▸b+15")
  expect delayed.contains("! 15:20 Home Run (a) fills again, as skiers can still reach Tea Hut.")
  expect lane(screen(:larch_hill, "1ab+++-"), "Ada").contains("✗▸b+10")
  expect screen(:larch_hill, "1ab+++---") == screen(:larch_hill, "1ab")
  expect screen(:wrong_valley, "1ab+c++d").contains("✗ ▏b+5▏c+10▸d ")
}

test "a delay that the window's edge cuts off doesn't pass for a shorter one" {
  late = "1{"+".repeat(9)}ab+c++"
  expect lane(screen(:wrong_valley, late), "Ada").ends_with("✗▏b+5▸c+10")
  expect lane(screen(:wrong_valley, "{late}{left}"), "Ada").ends_with("✗▸b+5▏c…")
}

test "a job that's far past dusk is scrolled into sight" {
  expect lane(screen(:larch_hill, "1++++++b++++++a++++++"), "Ada").ends_with("·▸a")
}

test "stepping through a plan that runs far past dusk shows the clock, the lane and the trouble" {
  shown = screen(:larch_hill, "1++++++b++++++a++++++,,,,,,")
  expect ruler(shown).contains("▼") and lane(shown, "Ada").contains("▏1")
  expect ruler(screen(:goat_rock, "a{"+".repeat(13)}b{"+".repeat(13)}1+++++,,")).ends_with("!")
}

test "a ruler that has scrolled shows no part of a time" {
  expect not screen(:larch_hill, "1++b++a++").contains("\n:05")
}

test "after an edit, the selected job is in sight, and each time is whole" (seed: u64) {
  var rng = random.new(seed)
  work = any_desk(edit rng)
  (area, rows) = (work.stage.area, drawn_rows(work, rng.between(80, 200)))
  job = work.selected() else panic("a job is selected")
  expect rows[ruler_rows + job.lane].contains("▸{area.key(job.route)}")

  times = List.filled_by(area.dusk, tick => clock_time(tick))
  for word in rows[0].words() { expect word == "dusk" or times.has(word) }
}

test "while the clock is moved, the whole evening is shown, each thing at its time" (seed: u64) {
  var rng = random.new(seed)
  var work = any_desk(edit rng)
  (area, played) = (work.stage.area, work.evening())
  match rng.below(3) {
    0 => work.step_clock(rng.between(-area.dusk, area.dusk))
    1 => work.go_to_outcome()
    else => work.play_or_pause()
  }

  // A time's colon is above its tick, and so is the u of dusk.
  rows = drawn_rows(work, rng.between(80, 200))
  (first, last) = (column_of(rows[0], "15:00") + 2, column_of(rows[0], "dusk") + 1)
  for tick in 0..=area.dusk {
    column = first + (last - first) * tick / area.dusk
    time = clock_time(tick)
    if rows[0].contains(time) { expect column_of(rows[0], time) + 2 == column }

    mark = rows[1].char_list()[column]
    is_trouble =
      played.verdict is :lost(at, trouble) and at == tick and trouble is not :unfinished(_)
    expect (mark == '▼') == (tick == work.clock)
    expect mark == '▼' or (mark == '!') == is_trouble
    expect mark is '▼' | '!' or (mark == '◐') == area.routes.any(route => route.shadow == tick)
    for job in work.plan.jobs {
      if played.schedule.closings[job.route] == tick {
        expect rows[ruler_rows + job.lane].char_list()[column + 1] == area.key(job.route)
      }
    }
  }
}

test "every job's delay can be read when it's selected, and none is ever misread" (seed: u64) {
  var rng = random.new(seed)
  var work = any_desk(edit rng)
  (area, columns) = (work.stage.area, 80 + rng.below([1, 120][rng.below(2)]))
  shifts = work.evening().schedule.shifts
  for _ in area.patrollers {
    work.change_lane(1)
    while work.selected() is some(chosen) {
      lanes = drawn_rows(work, columns)[ruler_rows..].map(row => row.trim_prefix("▸"))
      expect shown_delay(lanes[chosen.lane], area.key(chosen.route)) == 5 * chosen.wait

      // Those that are never reached are in order, and none covers one before the selected job.
      for lane, shift in shifts {
        keys = shift.jobs_left.map(job => area.key(job.route))
        for position, job in shift.jobs_left {
          delay = shown_delay(lanes[lane], keys[position])
          expect delay == 5 * job.wait
            or (delay is none and not shift.jobs_left[position..].has(chosen))
        }

        listed = lanes[lane].replace("▸", "▏")
          .split_text("▏")
          .list()[1..]
          .filter_map(bar => keys.find(try bar.char_list().first()))
        expect listed.is_sorted()
      }

      work.move_cursor(-1)
    }
  }
}
