// The whole game: a desk for each mountain, and which screen is showing.
import ./builder
import ./desk { Desk }
import ./grade { Grade, Label, Number }
import ./resort

// The known plan has a desk of its own, so that it leaves the player's plan and score alone.
pub type Screen = menu | asking_number(digits: Text) | planning | known_plan(Desk)

// The menu has a row for each of the eight `desks`, and below those one for each of the `labels`.
// A numbered mountain gets its desk when it's first chosen, and keeps it.
pub type Game {
  pub readonly desks: List<Desk>,
  pub readonly labels: List<Label>,
  pub readonly numbered_desks: Map<Label, Desk> = Map(),
  pub readonly chosen: Size = 0,
  pub screen: Screen = :menu,
  pub is_help_open: Bool = false,
  pub is_asking_to_quit: Bool = false,
} where chosen < desks.size + labels.size
  // Going from one mountain to another leaves every desk as it was.
  claim every method except [desk] {
    @desks == old @desks and every label: Label {
      if (old @numbered_desks).has(label) {
        @numbered_desks.get(label) == (old @numbered_desks).get(label)
      }
    }
  }

  // A new desk has its own label's mountain, and nothing from any other.
  claim every method except [desk] {
    every label, work in @numbered_desks {
      (old @numbered_desks).has(label)
        or (work.stage == builder.build(label) and work.plan.jobs.is_empty() and work.best is none)
    }
  }

pub fn Game.new() -> Game {
  Game {
    desks: resort.puzzles.map(stage => Desk.new(stage)),
    labels: Grade.all.map(level => Label { level, number: 1 }),
  }
}

// Returns none on the eight.
pub fn Game.label(self) -> Label? { @labels.get(@chosen - @desks.size) }

pub fn Game.desk(self) -> edit Desk {
  if @label() is some(label) {
    @numbered_desks.get(label) else panic("choosing a mountain gives it a desk")
  } else {
    @desks[@chosen]
  }
}

// After the last row comes the first.
pub fn Game.choose_next(edit self, step: Int) {
  @chosen = (@chosen + step).floor_mod(@desks.size + @labels.size)
  @set_up_desk()
}

// This does nothing on the eight.
pub fn Game.choose_number(edit self, number: Number) {
  if @label() is none { return }
  @labels[@chosen - @desks.size].number = number
  @set_up_desk()
}

pub fn Game.step_number(edit self, step: Int) {
  if @label() is some(label) { @choose_number(label.number_after(step)) }
}

// Goes to the grade's next number, or round the eight.
pub fn Game.next_mountain(edit self) {
  if @label() is none { @chosen = (@chosen + 1) % @desks.size } else { @step_number(1) }
}

fn Game.set_up_desk(edit self) {
  label = @label() else return
  if not @numbered_desks.has(label) { @numbered_desks[label] = Desk.new(builder.build(label)) }
}

// Only the eight count.
pub fn Game.stars(self) -> Int { @desks.sum(work => work.stars()) }

pub fn Game.has_something_to_lose(self) -> Bool {
  @desks.any(work => work.has_something_to_lose())
    or @numbered_desks.any((_, work) => work.has_something_to_lose())
}
