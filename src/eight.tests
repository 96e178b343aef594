// The eight mountains, for tests to pick by name.
import random
import ./puzzle { Puzzle }
import ./resort

// These are in the menu's order.
pub table Name    | title: Str {
  larch_hill      | "Larch Hill"
  goat_rock       | "Goat Rock"
  twin_bowls      | "Twin Bowls"
  wrong_valley    | "The Wrong Valley"
  north_face      | "North Face"
  sky_bridge      | "Sky Bridge"
  three_valleys   | "Three Valleys"
  last_chair_down | "Last Chair Down"
}

pub fn named(name: Name) -> Puzzle { resort.puzzles[Int(name)] }

pub fn any_one(edit rng: random.Rng) -> Puzzle { resort.puzzles[rng.below(resort.puzzles.size)] }

test "each name picks the mountain that has it" {
  expect Name.all.size == resort.puzzles.size
  for name in Name.all { expect named(name).area.name == name.title }
}
