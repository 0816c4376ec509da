// Dealing the hidden weights. A deal begins as a balanced drum, so it can always be solved.
import json { Json }
import random { Rng }
import ./batch { Batch, Pairs }
import ./drum { Load, slot_count }
import ./pull { Weight, Weights, heaviest, lightest }

// The number that a deal is made from. The same batch and number always give the same deal.
pub type Seed = Int where 0 <= it < seed_count
pub const seed_count = 1_000_000

pub type Deal { pub readonly weights: Weights, pub readonly solution: Load }
  // There's a way to balance it, and the load that the player starts with isn't one.
  claim @weights.pull(@solution).is_balanced()
  claim not @weights.pull(Load.alphabetical()).is_balanced()

pub Deal is Json

pub fn Deal.new(batch: Batch, seed: Seed) -> Deal {
  var rng = random.stream(seed, Int(batch))
  loop {
    solution = shuffled_load(edit rng)
    weights = weights_balancing(solution, batch.pairs() else secret_pairs(edit rng))
    if odd_pairs_at_start(weights) >= batch.odd_pairs { return Deal { weights, solution } }
  }
}

fn shuffled_load(edit rng: Rng) -> Load {
  var load = Load.alphabetical()
  for slot in reverse 1..slot_count { load.swap(slot, rng.below(slot + 1)) }
  load
}

// A wobble shows only differences, so one pair is always the lightest, to measure the rest from.
fn secret_pairs(edit rng: Rng) -> Pairs {
  var pairs: Pairs = [lightest; 4]

  // A link relies on this, and only `below` is promised to give the same numbers in every release.
  for i in 1..pairs.size { pairs[i] = lightest + rng.below(heaviest - lightest + 1) }
  pairs
}

// Gives each pair of opposite frames one of the weights.
fn weights_balancing(load: Load, pairs: Pairs) -> Weights {
  claim result.pull(load).is_balanced()

  var kilograms: [Weight; 8] = [lightest; 8]
  for slot, frame in load.frames {
    invariant every done in 0..slot {
      kilograms[Int(load.frames[done])] == pairs[done % pairs.size]
    }

    kilograms[Int(frame)] = pairs[slot % pairs.size]
  }

  Weights { kilograms }
}

fn odd_pairs_at_start(weights: Weights) -> Int {
  pull = weights.pull(Load.alphabetical())
  [pull.north, pull.north_east, pull.east, pull.south_east].count(excess => excess != 0)
}
