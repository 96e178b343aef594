import ./grade { max_number }

type Step = Int where -1 <= it <= 1
type RouteIndex = Int where 0 <= it <= 2
type Edit = place(RouteIndex) | wait(Step) | undo | clear | solve

// With so few numbers, the same mountains are often come back to.
type Action = row(Step) | step(Step) | typed(Step) | next | change(Edit)
type Actions = List<Action> where it.size <= 40

fn apply(edit work: Desk, change: Edit) {
  match change {
    :place(route) => work.place(route)
    :wait(step) => work.change_wait(step)
    :undo => work.undo()
    :clear => work.clear()
    :solve => {
      work.clear()
      for job in copy work.stage.known_plan.jobs {
        work.change_lane(job.lane - work.cursor.lane)
        work.place(job.route)
        work.change_wait(job.wait)
      }
    }
  }
}

// The model keeps each mountain's edits by its name, and makes them again on a new desk.
test "a desk holds just what was done on its own mountain" (start: Grade, actions: Actions) {
  set_time_limit(120s)  // It builds a mountain at each step.
  var state = Game.new(), edits = Map<Text, List<Edit>>()
  var row = 8 + Int(start), numbers = [1, 1, 1]
  state.choose_next(row)
  for action in actions {
    match action {
      :row(step) => {
        state.choose_next(step)
        row = (row + step + 11) % 11
      }
      :step(step) => {
        state.step_number(step)
        if row >= 8 {
          numbers[row - 8] = (numbers[row - 8] + step + 9998) % 9999 + 1
        }
      }
      :typed(step) => {
        number = if step < 0 { max_number } else { step + 1 }
        state.choose_number(number)
        if row >= 8 { numbers[row - 8] = number }
      }
      :next => {
        state.next_mountain()
        if row >= 8 { numbers[row - 8] = numbers[row - 8] % 9999 + 1 } else { row = (row + 1) % 8 }
      }
      :change(change) => apply(edit state.desk(), change)
    }

    var expected = if row < 8 {
      Desk.new(resort.puzzles[row])
    } else {
      Desk.new(builder.build(Label { level: Grade.all[row - 8], number: numbers[row - 8] }))
    }

    edit made = edits.get_or_insert(expected.stage.area.name, [])
    if action is :change(change) { made.push(change) }
    for change in made { apply(edit expected, change) }
    expect state.desk() == expected
  }
}

test "a best score stays with its own grade and number" {
  var state = Game.new()
  state.choose_next(8)
  apply(edit state.desk(), :solve)
  state.next_mountain()
  expect state.desk().best is none
  state.choose_next(1)
  expect state.label() == Label { level: :red, number: 1 } and state.desk().best is none
  state.choose_next(-1)
  state.choose_number(1)
  expect state.desk().best == state.desk().stage.par and state.stars() == 0
}
