// How the extractor moves while it spins. It's all worked out from the time, so it looks the same
// at any frame rate.
import ./game { Game }
import ./vector { Vector }

// The basket makes a whole number of turns, so each frame stops where it started.
pub table Run | seconds: F64 | turns: Int {
  trial       | 2.6          | 3
  walk        | 5.0          | 9
  harvest     | 7.0          | 15
}

// `pull` is that of the load that's being spun.
pub data Spin { run: Run, pull: Vector, seconds: F64 = 0.0 }

// The last moment of a finished game's full-speed run, which stays on the screen.
pub fn finale(game: Game) -> Spin? {
  deal = try game.revealed()
  run = if game.stage == :harvested { Run.harvest } else { Run.walk }
  Spin { run, pull: deal.weights.pull(game.load).vector(), seconds: run.seconds }
}

// - `turns` is how far the basket has gone round, and `speed` runs from 0 to 1.
// - `stand` is where the extractor's feet have got to, and `sway` is how far it's thrown from
//   there.
// - `twist` is how far the whole machine has turned on the floor.
pub data Pose {
  turns: F64 = 0.0,
  speed: F64 = 0.0,
  stand: Vector = Vector {},
  sway: Vector = Vector {},
  twist: F64 = 0.0,
}

const sway_per_kilogram = 6.0
const walk_length = 520.0

// Goes smoothly from 0 to 1 between two times.
pub fn Spin.between(self, start: F64, end: F64) -> F64 {
  part = ((@seconds - start) / (end - start)).clamp(0.0, 1.0)
  part * part * (3.0 - 2.0 * part)
}

pub fn Spin.pose(self) -> Pose {
  part = min(@seconds / @run.seconds, 1.0)
  turns = F64(@run.turns) * @between(0.0, @run.seconds)
  speed = 4.0 * part * (1.0 - part)

  // The heavy side drags the drum after it as it goes round.
  sway = @pull.turned(turns) * (sway_per_kilogram * speed)
  if @run != :walk { return Pose { turns, speed, sway } }

  // At full speed even a slight pull is enough to rock it from foot to foot.
  heading = @pull.turns()
  rocking = (@seconds * 13.0).sin() * speed
  stand = Vector.toward(heading) * (walk_length * @walked())
    + Vector.toward(heading + 0.25) * (rocking * 26.0)
  Pose { turns, speed, stand, sway, twist: 0.03 * @walked() + 0.008 * rocking }
}

// When each turn of the basket is half done, which is when an uneven drum thumps.
pub fn Spin.turn_times(self) -> List<F64> {
  var times = List<F64>()
  for tick in 0..(@run.seconds * 100.0).to_int_clamped(0, 1000) {
    seconds = F64(tick) / 100.0
    if Spin { ..self, seconds }.pose().turns >= F64(times.size) + 0.5 { times.push(seconds) }
  }

  times
}

// For people who've asked for less motion, nothing whirls or shakes.
pub fn Spin.calm_pose(self) -> Pose {
  Pose { stand: Vector.toward(@pull.turns()) * (walk_length * @walked()), twist: 0.03 * @walked() }
}

// Each of these runs from 0 to 1.
pub fn Spin.walked(self) -> F64 {
  if @run == :walk { @between(0.7, 4.8) } else { 0.0 }
}

pub fn Spin.uncovered(self) -> F64 {
  if @run == :trial { 0.0 } else { @between(0.9, 2.0) }
}

pub fn Spin.drained(self) -> F64 {
  if @run == :harvest { @between(2.0, 6.0) } else { 0.0 }
}

pub fn Spin.traced(self) -> F64 { @between(0.3, 2.4) }
