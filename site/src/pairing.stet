// Why the beekeeper is never stuck: the lemmas about when sure matches pair up.
import ./batch { Batch }
import ./drum { Frame, Load, Slot, are_linked, opposite }
import ./game { Trial }
import ./matches { Matches, is_possible, surely_match }
import ./pull { Weight, Weights }

// Two linked trials give every frame's difference from every other, so all the real matches are
// sure ones, and the real weights come in pairs.
pub proof fn linked_trials_pair_up(
  batch: Batch,
  trials: [Trial],
  real: Weights,
  first: Trial,
  second: Trial,
) {
  require trials.has(first), trials.has(second), are_linked(first.load, second.load)
  require is_possible(batch, trials, real)
  claim Matches(batch, trials).pair_up()

  prove every one: Frame {
    every other: Frame {
      surely_match(batch, trials, one, other) == (real.of(one) == real.of(other))
    }
  } by {
    prove every weights: Weights {
      not is_possible(batch, trials, weights)
        or weights.of(one) - weights.of(other) == real.of(one) - real.of(other)
    } by {
      if is_possible(batch, trials, weights) {
        differences_agree(real, weights, first.load, second.load, one, other)
      }
    }
  }

  real_matches_pair_up(Matches(batch, trials), real)
}

// Any two sets of weights that give the same pulls in two linked trials differ by the same amount
// in every frame. par.stet builds on this too.
pub proof fn differences_agree(
  real: Weights,
  guessed: Weights,
  first: Load,
  second: Load,
  one: Frame,
  other: Frame,
) {
  require are_linked(first, second)
  require real.pull(first) == guessed.pull(first), real.pull(second) == guessed.pull(second)
  claim guessed.of(one) - guessed.of(other) == real.of(one) - real.of(other)

  top = first.frames[0]
  prove every slot: Slot {
    guessed.of(first.frames[slot]) - real.of(first.frames[slot]) == guessed.of(top) - real.of(top)
  }
}

proof fn real_matches_pair_up(sure: Matches, real: Weights) {
  require every weight: Weight { real.count(weight) % 2 == 0 }
  require every one: Frame {
    every other: Frame { sure.has(one, other) == (real.of(one) == real.of(other)) }
  }

  claim sure.pair_up()

  prove every frame: Frame {
    Frame.all.count(other => sure.has(frame, other)) == real.count(real.of(frame))
  }
}

// So when the groups don't pair up, no load at all is made of sure matches.
pub proof fn full_load_pairs_up(sure: Matches, load: Load) {
  require sure.fill(load)
  claim sure.pair_up()

  prove every frame: Frame { Frame.all.count(other => sure.has(frame, other)) % 2 == 0 } by {
    count_by_slot(sure, load, frame)
  }
}

// In an even group, a frame that faces an outsider is never the only one that does.
pub proof fn another_is_free(sure: Matches, load: Load, frame: Frame) {
  require sure.pair_up(), not sure.has(frame, load.partner(frame))
  claim any other in Frame.all {
    other != frame and sure.has(frame, other) and not sure.has(other, load.partner(other))
  }

  count_by_slot(sure, load, frame)
  prove load.frames.count(other => sure.has(frame, other)) % 2 == 0
  spec at = load.slot_of(frame)
  spec is_in = [
    sure.has(frame, load.frames[0]),
    sure.has(frame, load.frames[1]),
    sure.has(frame, load.frames[2]),
    sure.has(frame, load.frames[3]),
    sure.has(frame, load.frames[4]),
    sure.has(frame, load.frames[5]),
    sure.has(frame, load.frames[6]),
    sure.has(frame, load.frames[7]),
  ]
  prove is_in.count(it => it) == load.frames.count(other => sure.has(frame, other))
  spec free = another_unmatched(is_in, at)
  prove load.frames[free] != frame
    and sure.has(frame, load.frames[free])
    and not sure.has(load.frames[free], load.partner(load.frames[free]))
}

spec fn another_unmatched(is_in: [Bool; 8], slot: Slot) -> Slot {
  claim if is_in.count(it => it) % 2 == 0 and is_in[slot] and not is_in[opposite(slot)] {
    result != slot and is_in[result] and not is_in[opposite(result)]
  }

  slots: [Slot; 8] = [0, 1, 2, 3, 4, 5, 6, 7]
  slots.first_where(other => other != slot and is_in[other] and not is_in[opposite(other)])
    else slot
}

// Going round the slots meets each frame once.
proof fn count_by_slot(sure: Matches, load: Load, frame: Frame) {
  claim Frame.all.count(other => sure.has(frame, other))
    == load.frames.count(other => sure.has(frame, other))

  prove every other: Frame { load.frames.count_of(other) == 1 }
  prove is_permutation(load.frames, Load.alphabetical().frames)
  prove load.frames.count(other => sure.has(frame, other))
    == Load.alphabetical().frames.count(other => sure.has(frame, other))
}
