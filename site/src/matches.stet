// Which frames are sure to weigh the same, going only by the batch and the trials.
import ./batch { Batch }
import ./drum { Frame, opposite }
import ./game { Trial }
import ./pull { Weight, Weights, lightest }

pub spec fn is_possible(batch: Batch, trials: [Trial], weights: Weights) -> Bool {
  batch.allows(weights) and every trial in trials { weights.pull(trial.load) == trial.pull }
}

// All the weights that the frames might have.
pub data Possibilities { all: List<Weights> }

pub fn Possibilities.new(batch: Batch, trials: [Trial]) -> Possibilities {
  require not trials.is_empty()
  claim every weights: Weights {
    result.all.has(weights) == is_possible(batch, trials, weights)
  }

  Possibilities {
    all: weights_giving(trials[0]).filter(weights => {
      batch.allows(weights) and trials.all(trial => weights.pull(trial.load) == trial.pull)
    }),
  }
}

const each_weight: [Weight; 5] = [1, 2, 3, 4, 5]

// One frame of each opposite pair settles the other, so a trial leaves 625 choices at most.
fn weights_giving(trial: Trial) -> List<Weights> {
  claim every weights: Weights {
    weights.pull(trial.load) != trial.pull or result.has(weights)
  }

  each_weight.flat_map(north => each_weight.flat_map(north_east => each_weight.flat_map(east => {
    each_weight.filter_map(south_east => completed(trial, [north, north_east, east, south_east]))
  })))
}

// `half` is the weights in the first four slots.
fn completed(trial: Trial, half: [Weight; 4]) -> Weights? {
  var kilograms: [Weight; 8] = [lightest; 8]
  for slot, weight in half {
    kilograms[Int(trial.load.frames[slot])] = weight
    kilograms[Int(trial.load.frames[opposite(slot)])] =
      try Weight.of(weight - trial.pull.toward(slot))
  }

  Weights { kilograms }
}

pub fn Possibilities.surely_match(self, one: Frame, other: Frame) -> Bool {
  @all.all(weights => weights.of(one) == weights.of(other))
}

// Whether some load is made of four sure matches. Frames that surely match fall into groups, and
// those can be paired off unless one has a frame left over.
pub fn Possibilities.pair_up(self) -> Bool {
  Frame.all.all(frame => Frame.all.count(other => @surely_match(frame, other)) % 2 == 0)
}

// The place of the first trial after which some load was made of sure matches.
pub fn first_sure_trial(batch: Batch, trials: [Trial]) -> Int? {
  if trials.is_empty() { return none }
  var possible = Possibilities(batch, trials[..1])
  for index, trial in trials {
    possible.all.retain(weights => weights.pull(trial.load) == trial.pull)
    if possible.pair_up() { return index }
  }

  none
}
