import ./deal { Deal, Seed }
import ./drum { Load, Slot }
import ./slow_beekeeper { allowed_in, has_sure_load, still_possible }

test "the first trial that's enough to be sure agrees with a plain model" (
  batch: Batch,
  seed: Seed,
  swaps: List<(Slot, Slot)>,
) {
  set_time_limit(120s)
  weights = Deal(batch, seed).weights
  real = weights.kilograms.map(weight => Int(weight))
  var load = Load.alphabetical(), trials = List<Trial>()
  var possible = allowed_in(batch.name), is_sure = List<Bool>()
  for (first, second) in swaps {
    load.swap(first, second)
    trials.push(Trial { load, pull: weights.pull(load) })
    possible = still_possible(possible, real, [load.letters()])
    is_sure.push(has_sure_load(possible))
  }

  expect first_sure_trial(batch, trials) == is_sure.find(true)
}

test "the beekeeper allows for just the weights that a riddle does" {
  set_time_limit(120s)
  (batch, count) = each(
    (Batch.clover, 28),
    (Batch.linden, 70),
    (Batch.lavender, 420),
    (Batch.chestnut, 2520),
    (Batch.wildflower, 18_145),
  )

  allowed = allowed_in(batch.name)
  expect allowed.size == count
  (weights, load) = (Deal(batch, 0).weights, Load.alphabetical())
  expect possible_weights(batch, [Trial { load, pull: weights.pull(load) }]).size
    == still_possible(allowed, weights.kilograms.map(weight => Int(weight)), ["ABCDEFGH"]).size
}
