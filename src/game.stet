// The whole game: a desk for each mountain, and which screen is showing.
import ./desk { Desk }
import ./resort

// The known plan has a desk of its own, so that it leaves the player's plan and score alone.
pub type Screen = menu | planning | known_plan(Desk)

pub data Game {
  desks: List<Desk>,
  chosen: Size = 0,
  screen: Screen = :menu,
  is_help_open: Bool = false,
} where chosen < desks.size

pub fn Game.new() -> Game { Game { desks: resort.puzzles.map(stage => Desk.new(stage)) } }

pub fn Game.desk(self) -> edit Desk { @desks[@chosen] }

// After the last mountain comes the first.
pub fn Game.choose_next(edit self, step: Int) { @chosen = (@chosen + step).floor_mod(@desks.size) }

pub fn Game.stars(self) -> Int { @desks.sum(work => work.stars()) }
