import ./deal { Deal, Seed }
import ./drum { Load, Slot }
import ./slow_beekeeper { allowed_in, has_sure_load, still_possible }

test "the first trial that's enough to be sure agrees with a plain model" (
  batch: Batch,
  seed: Seed,
  swaps: List<(Slot, Slot)>,
) {
  set_time_limit(120s)
  weights = Deal(batch, seed).weights
  real = weights.kilograms.map(weight => Int(weight))
  var load = Load.alphabetical(), trials = List<Trial>()
  var possible = allowed_in(batch.name), is_sure = List<Bool>()
  for (first, second) in swaps {
    load.swap(first, second)
    trials.push(Trial { load, pull: weights.pull(load) })
    possible = still_possible(possible, real, [load.letters()])
    is_sure.push(has_sure_load(possible))
  }

  expect first_sure_trial(batch, trials) == is_sure.find(true)
}
