import ./edits { Edit, Step }
import ./grade { max_number }

// With so few numbers, the same mountains are often come back to.
type Action = row(Step) | step(Step) | typed(Step) | next | change(Edit) | solve
type Actions = List<Action> where it.size <= 40

// Does whatever an action does at a desk, which is nothing if it's for choosing a mountain.
fn work_on(edit work: Desk, action: Action) {
  if action is :change(made) { edits.apply(edit work, made) }
  if action is :solve { edits.enter(edit work, copy work.stage.known_plan) }
}

// The model keeps each mountain's actions by its name, and takes them again on a new desk.
test "a desk holds just what was done on its own mountain" (start: Grade, actions: Actions) {
  set_time_limit(120s)  // It builds a mountain at each step.
  var state = Game.new(), history = Map<Text, List<Action>>()
  var row = 8 + Int(start), numbers = [1, 1, 1]
  state.step_row(row)
  for action in actions {
    match action {
      :row(step) => {
        state.step_row(step)
        row = (row + step + 11) % 11
      }
      :step(step) => {
        state.step_number(step)
        if row >= 8 {
          numbers[row - 8] = (numbers[row - 8] + step + 9998) % 9999 + 1
        }
      }
      :typed(step) => {
        number = if step < 0 { max_number } else { step + 1 }
        state.choose_number(number)
        if row >= 8 { numbers[row - 8] = number }
      }
      :next => {
        state.play_next_mountain()
        if row >= 8 { numbers[row - 8] = numbers[row - 8] % 9999 + 1 } else { row = (row + 1) % 8 }
      }
      :change(_) | :solve => work_on(edit state.desk(), action)
    }

    var expected = if row < 8 {
      Desk.new(resort.puzzles[row])
    } else {
      Desk.new(builder.build(Label { level: Grade.all[row - 8], number: numbers[row - 8] }))
    }

    edit taken = history.get_or_insert(expected.stage.area.name, [])
    taken.push(action)
    for earlier in taken { work_on(edit expected, earlier) }
    expect state.desk() == expected
  }
}

test "a best score stays with its own grade and number" {
  var state = Game.new()
  state.step_row(8)
  work_on(edit state.desk(), :solve)
  state.play_next_mountain()
  expect state.desk().best is none
  state.step_row(1)
  expect state.label() == Label { level: :red, number: 1 } and state.desk().best is none
  state.step_row(-1)
  state.choose_number(1)
  expect state.desk().best == state.desk().stage.par and state.stars() == 0
}
