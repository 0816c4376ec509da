// What the beekeeper answers when asked. It's given neither the deal nor the notes.
import json { Json }
import ./batch { Batch }
import ./drum { Frame, Load, are_linked, opposite }
import ./game { Trial }
import ./matches { Matches, is_possible }
import ./pairing
import ./pull { Weights }

pub type Answer = will_balance(Load) | put_opposite(Frame, Frame) | try_next(Load)

pub Answer is Json

pub spec fn Answer.is_true_of(self, weights: Weights) -> Bool {
  match self {
    :will_balance(load) => weights.pull(load).is_balanced()
    :put_opposite(first, second) => weights.of(first) == weights.of(second)
    :try_next(_) => true
  }
}

pub fn answer_for(batch: Batch, trials: [Trial], load: Load) -> Answer {
  require not trials.is_empty()

  // It's never wrong, whichever of the possible weights are the real ones.
  claim every weights: Weights {
    not is_possible(batch, trials, weights) or result.is_true_of(weights)
  }

  // It asks for another trial only when it has to.
  spec known = Matches(batch, trials)
  claim (result is :try_next(_)) == not known.pair_up()
  claim result is :try_next(_) or result == answer_if_sure(known, load)

  sure = Matches(batch, trials)
  answer = answer_if_sure(sure, load) else return :try_next(linking_load(trials))
  prove every weights: Weights {
    not is_possible(batch, trials, weights) or answer.is_true_of(weights)
  } by {
    if is_possible(batch, trials, weights) {
      prove every one: Frame {
        every other: Frame {
          not sure.has(one, other) or weights.of(one) == weights.of(other)
        }
      }
    }
  }

  answer
}

fn is_astray(sure: Matches, load: Load, frame: Frame) -> Bool {
  not sure.has(frame, load.partner(frame))
}

fn answer_if_sure(sure: Matches, load: Load) -> Answer? {
  claim never panics
  claim (result is none) == not sure.pair_up()
  claim (result is some(:will_balance(_))) == sure.fill(load)
  claim match result {
    some(:will_balance(named)) => named == load
    some(:put_opposite(first, second)) => are_next_pair(sure, load, first, second)
    some(:try_next(_)) => false
    none => true
  }

  proof if sure.fill(load) { pairing.full_load_pairs_up(sure, load) }
  if not sure.pair_up() { return none }
  first =
    Frame.all.first_where(frame => is_astray(sure, load, frame)) else return :will_balance(load)
  proof pairing.another_is_free(sure, load, first)
  second = Frame.all.first_where(
    other => other != first and is_astray(sure, load, other) and sure.has(first, other)
  ) else panic("a frame in an even group has a match that's free")
  :put_opposite(first, second)
}

// The first is the earliest frame that doesn't face a sure match, and the second is the earliest
// other such frame that surely matches it.
spec fn are_next_pair(sure: Matches, load: Load, first: Frame, second: Frame) -> Bool {
  first != second
    and is_astray(sure, load, first)
    and is_astray(sure, load, second)
    and sure.has(first, second)
    and every other: Frame {
      if other != first and is_astray(sure, load, other) {
        Int(other) > Int(first) and (Int(other) >= Int(second) or not sure.has(first, other))
      }
    }
}

// After a trial of a load that's linked to one that's been tried, all the differences are known.
fn linking_load(trials: [Trial]) -> Load {
  require not trials.is_empty()
  claim any trial in trials { are_linked(trial.load, result) }

  // Going by the letters gives the same load in whatever order the trials were made.
  tried = trials.min_by(trial => trial.load.letters()) else panic("there's a trial")
  tried.load.linked()
}

pub table Answer.sentence(self) -> Text {
  :will_balance(load)          => "{load.letters()} will balance."
  :put_opposite(first, second) => "Put {first.letter} opposite {second.letter}."
  :try_next(load)              => "Try {load.letters()} next."
}

// Whatever the suggested trial shows, and whatever is in the drum then, no other is needed.
pub proof fn one_more_trial_is_enough(
  batch: Batch,
  before: [Trial],
  after: [Trial],
  real: Weights,
  load: Load,
  later: Load,
  next: Load,
) {
  require not before.is_empty(), is_possible(batch, before, real)
  require answer_for(batch, before, load) == :try_next(next)
  require after == before + [Trial { load: next, pull: real.pull(next) }]
  claim answer_for(batch, after, later) is not :try_next(_)

  prove next == linking_load(before)

  tried = before.first_where(trial => are_linked(trial.load, next)) else return
  pairing.linked_trials_pair_up(batch, after, real, tried, Trial {
    load: next,
    pull: real.pull(next),
  })
}

// Whichever of the two is moved to face the other, more frames face a sure match than before.
pub proof fn putting_gets_closer(sure: Matches, load: Load, moved: Frame, stays: Frame) {
  require answer_if_sure(sure, load) == :put_opposite(moved, stays)
    or answer_if_sure(sure, load) == :put_opposite(stays, moved)

  spec after = load.swapped(load.slot_of(moved), opposite(load.slot_of(stays)))
  claim is_astray(sure, load, moved) and not is_astray(sure, after, moved)
  claim every frame: Frame {
    is_astray(sure, load, frame) or not is_astray(sure, after, frame)
  }
}
