// The whole game: a desk for each mountain, and which screen is showing.
import ./desk { Desk }
import ./resort

pub type Screen = menu | planning

pub data Game { desks: List<Desk>, chosen: Size = 0, screen: Screen = :menu }
  where chosen < desks.size

pub fn Game.new() -> Game { Game { desks: resort.puzzles.map(stage => Desk.new(stage)) } }

pub fn Game.desk(self) -> edit Desk { @desks[@chosen] }

// After the last mountain comes the first.
pub fn Game.choose_next(edit self, step: Int) { @chosen = (@chosen + step).floor_mod(@desks.size) }

pub fn Game.stars(self) -> Int { @desks.sum(work => work.stars()) }
