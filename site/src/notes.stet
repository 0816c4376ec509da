// The weights that the player has penciled in, and the pull that they'd give.
import json { Json }
import ./drum { Frame, Load, Slot, opposite }
import ./game { Trial }
import ./pull { Pull, Weight, Weights, lightest }

pub type Notes { guesses: [Weight?; 8] }

pub Notes is Json

pub fn Notes.blank() -> Notes { Notes { guesses: [none; 8] } }
pub fn Notes.is_blank(self) -> Bool { @guesses.all(guess => guess is none) }
pub fn Notes.guess(self, frame: Frame) -> Weight? { @guesses[Int(frame)] }
pub fn Notes.count(self, weight: Weight) -> Int { @guesses.count(guess => guess == weight) }

// Marking the weight that's already there rubs it out.
pub fn Notes.toggle(edit self, frame: Frame, weight: Weight) {
  claim @guess(frame) == if old @guess(frame) == weight { none } else { some(weight) }
  claim every other: Frame { other == frame or @guess(other) == old @guess(other) }

  @guesses[Int(frame)] = if @guess(frame) == weight { none } else { weight }
}

// A frame with no mark counts as a light one, so it's enough to mark the others.
pub fn Notes.weights(self) -> Weights {
  claim every frame: Frame { result.of(frame) == (@guess(frame) else lightest) }

  var kilograms: [Weight; 8] = [lightest; 8]
  for i, guess in @guesses { kilograms[i] = guess else lightest }
  Weights { kilograms }
}

pub fn Notes.predict(self, load: Load) -> Pull { @weights().pull(load) }

pub fn Notes.fit(self, trial: Trial) -> Bool {
  // Notes fit just when each pair of opposite frames differs on paper by as much as it did in the
  // drum.
  spec frames = trial.load.frames
  claim result == every slot: Slot {
    (@guess(frames[slot]) else 1) - (@guess(frames[opposite(slot)]) else 1)
      == trial.pull.toward(slot)
  }

  @predict(trial.load) == trial.pull
}

test "a frame has one mark at most, and a second press rubs it out" {
  var notes = Notes.blank()
  notes.toggle(:c, 2)
  notes.toggle(:c, 4)
  expect notes.guess(:c) == 4 and notes.count(4) == 1 and notes.count(2) == 0
  expect notes.predict(Load.alphabetical())
    == Pull { north: 0, north_east: 0, east: 3, south_east: 0 }
  notes.toggle(:c, 4)
  expect notes.is_blank()
}
