// The grades of the mountains that the game builds, and the numbers that tell those apart.

pub type Links = forbidden | allowed | required

// Each pair is the fewest and the most that a mountain may have.
pub table Grade | title: Str | patrollers: (Int, Int) | routes: (Int, Int) | shadows: (Int, Int)
    | links: Links {
  blue  | "Blue"  | (1, 2) | (6, 8)   | (0, 0) | :forbidden
  red   | "Red"   | (2, 2) | (9, 11)  | (1, 2) | :allowed
  black | "Black" | (3, 3) | (12, 14) | (1, 3) | :required
}

pub const max_number = 9999
pub type Number = Int where 1 <= it <= max_number

// Stands for one mountain, such as Red 42.
pub data Label { level: Grade, number: Number }

pub fn Label.name(self) -> Text { "{@level.title} {@number}" }

// After the highest number comes 1.
pub fn Label.number_after(self, step: Int) -> Number {
  (@number - 1 + step).floor_mod(max_number) + 1
}
