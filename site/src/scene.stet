// All that one picture shows of the game.
import ./drum { Frame, Load, Slot }
import ./findings
import ./game { Game }
import ./glide { Glide }
import ./motion { Pose, Spin }
import ./notes { Notes }
import ./pull { Weight, Weights }
import ./session { Session }
import ./tugs { Arrow }
import ./vector { Vector }

// After a full-speed run, `spin` stays at its last moment.
pub data Scene { spin: Spin?, pose: Pose, frames: List<ShownFrame>, chart: Chart }

// A `target` is the frame that a dragged one would swap with.
pub type Stance = resting | target | lifted

// `weight` is known only during and after a full-speed run.
pub data ShownFrame {
  frame: Frame,
  position: Vector,
  stance: Stance,
  guess: Weight?,
  weight: Weight?,
}

// Everything on the chart is measured in kilograms of pull.
// - `reach` is the outermost ring.
// - `current` is the loop of the load that's in the drum, and `others` are those of other loads.
// - `change_from` is the tip of the latest trial that's one swap from the current one. The *change
//   line* runs from there to the current tip.
// - `predicted` is the pull that the player's notes give for the load.
// - `arrows` are the current loop's tugs of war, once it has been read.
pub data Chart {
  reach: Int,
  current: Trace? = none,
  others: List<Trace> = [],
  change_from: Vector? = none,
  predicted: Vector? = none,
  arrows: List<Arrow> = [],
}

// `drawn` is how much of the loop the pen has been round, from 0 to 1. The full-speed run has no
// number.
pub data Trace { number: Int?, tip: Vector, drawn: F64 = 1.0 }

// `lifted` and `target` are the slots that the hand is at, and `is_calm` asks for less motion.
pub fn Scene.new(
  session: Session,
  seconds: F64,
  glide: Glide,
  lifted: Slot?,
  target: Slot?,
  is_calm: Bool,
) -> Scene {
  spin = session.spin(seconds) else motion.finale(session.game)
  Scene {
    spin,
    pose: pose_in(spin, is_calm),
    frames: shown_frames(
      session.game.load,
      session.notes,
      session.revealed(),
      glide,
      lifted,
      target,
    ),
    chart: chart_for(session.game, session.notes, spin),
  }
}

fn pose_in(spin: Spin?, is_calm: Bool) -> Pose {
  running = spin else return Pose {}
  if is_calm { running.calm_pose() } else { running.pose() }
}

fn shown_frames(
  load: Load,
  notes: Notes,
  revealed: Weights?,
  glide: Glide,
  lifted: Slot?,
  target: Slot?,
) -> List<ShownFrame> {
  Frame.all.map(frame => {
    slot = load.slot_of(frame)
    ShownFrame {
      frame,
      position: glide.position(frame),
      stance: if lifted == slot { :lifted } else if target == slot { :target } else { :resting },
      guess: notes.guess(frame),
      weight: revealed?.of(frame),
    }
  })
}

// More loops than this would be a tangle.
const recent_loops = 5

pub fn chart_for(game: Game, notes: Notes, spin: Spin?) -> Chart {
  index = game.current_trial()
  compared = if spin is none { compared_trial(game) } else { none }
  reach = max(reach_for(game, spin), reach_for_arrows(game))
  var chart = Chart { reach, current: current_trace(game, spin) }
  chart.change_from = compared.map(earlier => trace_of(game, earlier).tip)
  if not notes.is_blank() { chart.predicted = notes.predict(game.load).vector() }
  if index is some(shown) and game.is_read(shown) {
    chart.arrows = tugs.arrows_for(game.trials[shown])
  }

  for other in 0..game.trials.size {
    is_recent = other >= game.trials.size - recent_loops
    if other != index and (is_recent or other == compared) {
      chart.others.push(trace_of(game, other))
    }
  }

  chart
}

fn compared_trial(game: Game) -> Int? {
  (earlier, _) = try findings.comparisons(game.trials, try game.current_trial()).first()
  earlier
}

fn current_trace(game: Game, spin: Spin?) -> Trace? {
  index = game.current_trial()
  running = spin else return trace_of(game, try index)
  number = if running.run == :trial { some((index else game.trials.size) + 1) } else { none }
  Trace { number, tip: running.pull, drawn: running.traced() }
}

const least_reach = 4

// The chart zooms out only as far as it has to, to hold every loop with its number beyond it.
pub fn reach_for(game: Game, spin: Spin?) -> Int {
  var strongest = spin?.pull.length() else 0.0
  for trial in game.trials { strongest = max(strongest, trial.pull.vector().length()) }
  reach_beyond(strongest)
}

// Arrows can swing out farther than their loop. Every loop that's been read counts, so that the
// chart doesn't zoom in and out as frames are swapped.
fn reach_for_arrows(game: Game) -> Int {
  var farthest = 0.0
  for index, trial in game.trials {
    if not game.is_read(index) { continue }
    for arrow in tugs.arrows_for(trial) { farthest = max(farthest, arrow.to.length()) }
  }

  reach_beyond(farthest)
}

fn reach_beyond(kilograms: F64) -> Int {
  (kilograms * 1.08).ceil().to_int_clamped(low: least_reach)
}

fn trace_of(game: Game, index: Int) -> Trace {
  Trace { number: index + 1, tip: game.trials[index].pull.vector() }
}
