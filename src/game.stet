// The whole game: a desk for each mountain, and which screen is showing.
import ./builder
import ./desk { Desk }
import ./grade { Grade, Label, Number }
import ./resort

// What's showing. The known plan has a desk of its own, so that it leaves the player's plan and
// score alone. The help and the question about quitting each cover the screen that they go back to.
pub type Screen =
  | menu
  | asking_number(digits: Text)
  | planning
  | known_plan(Desk)
  | help(covered: Screen)
  | asking_to_quit(covered: Screen)

// A row of the menu. There's one for each of the eight, and below those one for each grade.
pub type Row = one_of_eight(index: Size) | numbered(level: Grade)

// `desks` are those of the eight, and `labels` has the number that each grade's row is on. A
// numbered mountain gets its desk when it's first chosen, and keeps it.
pub type Game {
  pub readonly desks: List<Desk>,
  pub readonly labels: List<Label>,
  pub readonly numbered_desks: Map<Label, Desk> = Map(),
  pub readonly chosen: Row = :one_of_eight(0),
  pub screen: Screen = :menu,
}
  where match chosen {
    :one_of_eight(index) => index < desks.size
    :numbered(level) => Int(level) < labels.size
  }
  // Going from one mountain to another leaves every desk as it was.
  claim every method except [desk] {
    @desks == old @desks and every label: Label {
      if (old @numbered_desks).has(label) {
        @numbered_desks.get(label) == (old @numbered_desks).get(label)
      }
    }
  }

  // A new desk has its own label's mountain, and nothing from any other.
  claim every method except [desk] {
    every label, work in @numbered_desks {
      (old @numbered_desks).has(label)
        or (work.stage == builder.build(label) and work.plan.jobs.is_empty() and work.best is none)
    }
  }

pub fn Game.new() -> Game {
  Game {
    desks: resort.puzzles.map(stage => Desk.new(stage)),
    labels: Grade.all.map(level => Label { level, number: 1 }),
  }
}

// Returns none on the eight.
pub fn Game.label(self) -> Label? {
  if @chosen is :numbered(level) { @labels[Int(level)] } else { none }
}

pub fn Game.desk(self) -> edit Desk {
  match @chosen {
    :one_of_eight(index) => @desks[index]
    :numbered(level) =>
      @numbered_desks.get(@labels[Int(level)]) else panic("choosing a mountain gives it a desk")
  }
}

fn Game.rows(self) -> List<Row> {
  List.filled_by(@desks.size, index => Row.one_of_eight(index))
    + Grade.all.map(level => Row.numbered(level))
}

// Moves down the menu, or up it. After the last row comes the first.
pub fn Game.step_row(edit self, step: Int) {
  rows = @rows()
  position = rows.find(@chosen) else panic("the chosen row is in the menu")
  @chosen = rows[(position + step).floor_mod(rows.size)]
  @set_up_desk()
}

// This does nothing on the eight.
pub fn Game.choose_number(edit self, number: Number) {
  :numbered(level) = @chosen else return
  @labels[Int(level)].number = number
  @set_up_desk()
}

pub fn Game.step_number(edit self, step: Int) {
  if @label() is some(label) { @choose_number(label.number_after(step)) }
}

// This is the `n` key. It goes round the eight, or to the grade's next number.
pub fn Game.play_next_mountain(edit self) {
  match @chosen {
    :one_of_eight(index) => @chosen = :one_of_eight((index + 1) % @desks.size)
    :numbered(_) => @step_number(1)
  }
}

fn Game.set_up_desk(edit self) {
  label = @label() else return
  if not @numbered_desks.has(label) { @numbered_desks[label] = Desk.new(builder.build(label)) }
}

// Closes the help, or the question about quitting.
pub fn Game.uncover_screen(edit self) {
  if @screen is :help(covered) | :asking_to_quit(covered) { @screen = covered }
}

// Only the eight count.
pub fn Game.stars(self) -> Int { @desks.sum(work => work.stars()) }

pub fn Game.has_something_to_lose(self) -> Bool {
  @desks.any(work => work.has_something_to_lose())
    or @numbered_desks.any((_, work) => work.has_something_to_lose())
}
