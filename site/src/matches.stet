// Which frames are sure to weigh the same, going only by the batch and the trials.
import ./batch { Batch }
import ./drum { Frame, Load, Slot, opposite }
import ./game { Trial }
import ./pull { Weight, Weights, lightest }

pub spec fn is_possible(batch: Batch, trials: [Trial], weights: Weights) -> Bool {
  batch.allows(weights) and every trial in trials { weights.pull(trial.load) == trial.pull }
}

pub spec fn surely_match(batch: Batch, trials: [Trial], one: Frame, other: Frame) -> Bool {
  every weights: Weights {
    not is_possible(batch, trials, weights) or weights.of(one) == weights.of(other)
  }
}

// Frames that surely match fall into groups. `leaders` has the earliest in each frame's group.
pub type Matches { leaders: [Frame; 8] }

pub fn Matches.new(batch: Batch, trials: [Trial]) -> Matches {
  require not trials.is_empty()
  claim every one: Frame {
    every other: Frame {
      result.has(one, other) == surely_match(batch, trials, one, other)
    }
  }

  Matches.under(possible_weights(batch, trials))
}

fn Matches.under(possible: [Weights]) -> Matches {
  claim every one: Frame {
    every other: Frame {
      result.has(one, other) == are_always_equal(possible, one, other)
    }
  }

  var leaders = Load.alphabetical().frames
  for i, frame in Frame.all {
    invariant every done: Frame {
      Int(done) >= i
        or are_always_equal(possible, done, leaders[Int(done)]) and every other: Frame {
          Int(other) >= Int(leaders[Int(done)]) or not are_always_equal(possible, done, other)
        }
    }

    leaders[i] = Frame.all.first_where(other => are_always_equal(possible, frame, other))
      else panic("a frame weighs the same as itself")
  }

  Matches { leaders }
}

fn are_always_equal(possible: [Weights], one: Frame, other: Frame) -> Bool {
  possible.all(weights => weights.of(one) == weights.of(other))
}

pub fn Matches.has(self, one: Frame, other: Frame) -> Bool {
  @leaders[Int(one)] == @leaders[Int(other)]
}

// Whether this load is made of four sure matches.
pub spec fn Matches.fill(self, load: Load) -> Bool {
  every slot: Slot { @has(load.frames[slot], load.frames[opposite(slot)]) }
}

// Whether some load is made of four sure matches, which it is unless a group has a frame left over.
pub fn Matches.pair_up(self) -> Bool {
  Frame.all.all(frame => Frame.all.count(other => @has(frame, other)) % 2 == 0)
}

fn possible_weights(batch: Batch, trials: [Trial]) -> List<Weights> {
  require not trials.is_empty()
  claim every weights: Weights { result.has(weights) == is_possible(batch, trials, weights) }

  weights_giving(trials[0]).filter(
    weights => batch.allows(weights) and trials.all(trial => weights.pull(trial.load) == trial.pull)
  )
}

// One frame of each opposite pair settles the other, so a trial leaves five choices for each pair.
const choice_count = 625

fn weights_giving(trial: Trial) -> List<Weights> {
  claim every weights: Weights {
    weights.pull(trial.load) != trial.pull or result.has(weights)
  }

  var found = List<Weights>()
  for choice in 0..choice_count {
    invariant every done in 0..choice {
      if chosen(trial, done) is some(weights) { found.has(weights) }
    }

    if chosen(trial, choice) is some(weights) { found.push(weights) }
  }

  prove every weights: Weights { weights.pull(trial.load) != trial.pull or found.has(weights) } by {
    if weights.pull(trial.load) == trial.pull {
      prove chosen(trial, choice_of(weights, trial.load)) == weights
    }
  }

  found
}

spec fn choice_of(weights: Weights, load: Load) -> Int {
  weights.of(load.frames[0])
    - 1
    + 5 * (weights.of(load.frames[1]) - 1)
    + 25 * (weights.of(load.frames[2]) - 1)
    + 125 * (weights.of(load.frames[3]) - 1)
}

// The choice's digits in base 5 give the weights in the first four slots.
fn chosen(trial: Trial, choice: Int) -> Weights? {
  require 0 <= choice < choice_count
  claim every weights: Weights {
    weights.pull(trial.load) != trial.pull
      or choice_of(weights, trial.load) != choice
      or result == weights
  }

  near = [1 + choice % 5, 1 + choice / 5 % 5, 1 + choice / 25 % 5, 1 + choice / 125]
  var kilograms: [Weight; 8] = [lightest; 8]
  for slot, weight in near {
    kilograms[Int(trial.load.frames[slot])] = weight
    kilograms[Int(trial.load.frames[opposite(slot)])] =
      try Weight.of(weight - trial.pull.toward(slot))
  }

  prove every weights: Weights {
    weights.pull(trial.load) != trial.pull
      or choice_of(weights, trial.load) != choice
      or kilograms == weights.kilograms
  } by {
    if weights.pull(trial.load) == trial.pull and choice_of(weights, trial.load) == choice {
      prove every slot in 0..4 { near[slot] == weights.of(trial.load.frames[slot]) }

      prove every frame: Frame { kilograms[Int(frame)] == weights.of(frame) } by {
        prove trial.load.frames[trial.load.slot_of(frame)] == frame
      }
    }
  }

  Weights { kilograms }
}

// The place of the first trial after which some load was made of sure matches.
pub fn first_sure_trial(batch: Batch, trials: [Trial]) -> Int? {
  if trials.is_empty() { return none }
  var possible = possible_weights(batch, trials[..1])
  for index, trial in trials {
    possible.retain(weights => weights.pull(trial.load) == trial.pull)
    if Matches.under(possible).pair_up() { return index }
  }

  none
}
