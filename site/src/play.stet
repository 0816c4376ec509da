// The game that's being played, and what the player can do to it.
import ./deal { seed_count }
import ./drum { Slot }
import ./game { Game }

pub var game = Game(:clover, Random.below(seed_count))

pub fn swap(first: Slot, second: Slot) { @game.swap(first, second) }
