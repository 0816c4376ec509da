// Dealing the hidden weights. A deal begins as a balanced drum, so it can always be solved.
import json { Json }
import random { Rng }
import ./batch { Batch, Pairs }
import ./drum { Frame, Load, Slot, opposite, slot_count }
import ./pull { Weight, Weights, heaviest, lightest }

// The number that a deal is made from. The same batch and number always give the same deal.
pub type Seed = Int where 0 <= it < seed_count
pub const seed_count = 1_000_000

pub type Deal { pub readonly weights: Weights, pub readonly solution: Load }
  // There's a way to balance it, and the load that the player starts with isn't one.
  claim @weights.pull(@solution).is_balanced()
  claim not @weights.pull(Load.alphabetical()).is_balanced()

pub Deal is Json

pub fn Deal.new(batch: Batch, seed: Seed) -> Deal {
  // It has the weights that the batch announces. A secret batch's lightest frames weigh 1 kg.
  claim if batch.pairs() is some(pairs) {
    every weight: Weight {
      result.weights.kilograms.count(dealt => dealt == weight)
        == 2 * pairs.count(announced => announced == weight)
    }
  }

  claim result.weights.kilograms.has(1)
  claim batch.allows(result.weights)

  // It starts with at least as many unequal pairs as the batch asks for.
  spec kilograms = result.weights.kilograms
  claim range_list(0, 4).count(i => kilograms[i] != kilograms[i + 4]) >= batch.odd_pairs

  // In the harder batches, no lucky first swap can balance the drum.
  claim if batch is :lavender | :chestnut | :wildflower {
    every first: Slot {
      every second: Slot {
        not result.weights.pull(Load.alphabetical().swapped(first, second)).is_balanced()
      }
    }
  }

  var rng = random.stream(seed, Int(batch))
  loop {
    solution = shuffled_load(edit rng)
    weights = weights_balancing(solution, batch.pairs() else secret_pairs(edit rng))
    proof if odd_pairs_at_start(weights) >= 3 { one_swap_is_too_few(weights) }
    if odd_pairs_at_start(weights) >= batch.odd_pairs { return Deal { weights, solution } }
  }
}

fn shuffled_load(edit rng: Rng) -> Load {
  var load = Load.alphabetical()
  for slot in reverse 1..slot_count { load.swap(slot, rng.below(slot + 1)) }
  load
}

// A wobble shows only differences, so one pair is always the lightest, to measure the rest from.
fn secret_pairs(edit rng: Rng) -> Pairs {
  claim result[0] == lightest

  var pairs: Pairs = [lightest; 4]

  // A link relies on this, and only `below` is promised to give the same numbers in every release.
  for i in 1..pairs.size { pairs[i] = lightest + rng.below(heaviest - lightest + 1) }
  pairs
}

// Gives each pair of opposite frames one of the weights.
fn weights_balancing(load: Load, pairs: Pairs) -> Weights {
  claim result.pull(load).is_balanced()
  claim result.kilograms.has(pairs[0])
  claim every weight: Weight {
    result.kilograms.count(dealt => dealt == weight) == 2 * pairs.count(given => given == weight)
  }

  var kilograms: [Weight; 8] = [lightest; 8]
  for slot, frame in load.frames {
    invariant every done in 0..slot {
      kilograms[Int(load.frames[done])] == pairs[done % pairs.size]
    }

    kilograms[Int(frame)] = pairs[slot % pairs.size]
  }

  prove every weight: Weight {
    kilograms.count(dealt => dealt == weight) == 2 * pairs.count(given => given == weight)
  } by {
    count_by_slot(Weights { kilograms }, load, weight)
  }

  Weights { kilograms }
}

// Going round the slots meets each frame once.
proof fn count_by_slot(weights: Weights, load: Load, weight: Weight) {
  claim weights.kilograms.count(dealt => dealt == weight)
    == load.frames.count(frame => weights.of(frame) == weight)

  prove every frame: Frame { load.frames.count_of(frame) == 1 }
  prove is_permutation(load.frames, Load.alphabetical().frames)
  prove load.frames.count(frame => weights.of(frame) == weight)
    == Load.alphabetical().frames.count(frame => weights.of(frame) == weight)
}

// A swap changes two pairs at most.
proof fn one_swap_is_too_few(weights: Weights) {
  require odd_pairs_at_start(weights) >= 3
  claim every first: Slot {
    every second: Slot {
      not weights.pull(Load.alphabetical().swapped(first, second)).is_balanced()
    }
  }
}

fn odd_pairs_at_start(weights: Weights) -> Int {
  pull = weights.pull(Load.alphabetical())
  [pull.north, pull.north_east, pull.east, pull.south_east].count(excess => excess != 0)
}
