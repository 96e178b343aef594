// Chance that repeats. A mountain's number has to mean the same in every build of the game, so
// building one only uses those calls of `random` whose results are kept from release to release.
import random { Rng }

// Returns a number from the first of the pair to the second, including both.
pub fn roll(edit rng: Rng, range: (Int, Int)) -> Int { range.0 + rng.below(range.1 - range.0 + 1) }
