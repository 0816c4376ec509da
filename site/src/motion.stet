// How the extractor moves while it spins. It's all worked out from the time, so it looks the same
// at any frame rate.
import ./vector { Vector }

// `pull` is the arrow of the load that's being spun.
pub data Spin { pull: Vector, seconds: F64 = 0.0 }

pub const trial_seconds = 2.6

// How far the drum is thrown off center by each kilogram of pull.
const sway_per_kilogram = 6.0

// `turns` is how far the basket has gone round, and `speed` runs from 0 to 1.
pub data Pose { turns: F64 = 0.0, speed: F64 = 0.0, offset: Vector = Vector {} }

// Goes smoothly from 0 to 1 between two times.
pub fn Spin.between(self, start: F64, end: F64) -> F64 {
  part = ((@seconds - start) / (end - start)).clamp(0.0, 1.0)
  part * part * (3.0 - 2.0 * part)
}

// The basket makes a whole number of turns, so each frame stops where it started.
pub fn Spin.pose(self) -> Pose {
  part = min(@seconds / trial_seconds, 1.0)
  turns = 3.0 * @between(0.0, trial_seconds)
  speed = 4.0 * part * (1.0 - part)

  // The heavy side drags the drum after it as it goes round.
  Pose { turns, speed, offset: @pull.turned(turns) * (sway_per_kilogram * speed) }
}
