import ./deal { Deal, Seed }
import ./drum { Slot }
import ./pull { Weights }
import ./slow_beekeeper { allowed_in, has_sure_load, still_possible, sure_answer }

fn load_of(letters: Str) -> Load {
  var load = Load.alphabetical()
  for slot, letter in letters.bytes { load.swap(slot, load.slot_of(Frame.all[letter - 'A'])) }
  load
}

fn trials_of(weights: Weights, loads: [Load]) -> List<Trial> {
  loads.map(load => Trial { load, pull: weights.pull(load) })
}

fn said(batch: Batch, seed: Seed, tried: Str, in_drum: Str) -> Text {
  loads = tried.split(' ').list().map(letters => load_of(letters))
  answer_for(batch, trials_of(Deal(batch, seed).weights, loads), load_of(in_drum)).sentence()
}

test said {
  :clover, 7, "ABCDEFGH", "ABCDEFGH"              => "Put B opposite H."
  :clover, 7, "ABCDEFGH ABCDEHGF", "EBCDAHGF"     => "EBCDAHGF will balance."
  :chestnut, 7, "ABCDEFGH", "ABDGECFH"            => "Try ABCDFGHE next."
  :chestnut, 7, "ABCDEFGH ABCDFGHE", "ABCDFGHE"   => "Put A opposite E."
  :chestnut, 7, "ABCDEFGH ABCDFGHE", "ABCDEGHF"   => "Put B opposite C."
  :wildflower, 0, "ABCDEFGH BACDEFGH", "BACDEFGH" => "Put A opposite B."
  :wildflower, 0, "ABCDEFGH BACDEFGH", "FACDEBGH" => "Put C opposite D."
  :wildflower, 0, "ABCDEFGH BACDEFGH", "FACGEBDH" => "FACGEBDH will balance."
}

// Few trials, of loads that are close together, leave the most in doubt.
type Swaps = List<(Slot, Slot)> where it.size <= 3

// The first load is any at all, since the player may swap before the first trial.
test "the beekeeper agrees with a plain model, and one more trial is always enough" (
  batch: Batch,
  seed: Seed,
  shuffle: [Slot; 8],
  later: Swaps,
  untried: Swaps,
) {
  set_time_limit(120s)
  weights = Deal(batch, seed).weights
  var load = Load.alphabetical()
  for slot, other in shuffle { load.swap(slot, other) }
  var loads: List<Load> = [load]
  for (first, second) in later {
    load.swap(first, second)
    loads.push_unique(load)
  }

  for (first, second) in untried { load.swap(first, second) }
  trials = trials_of(weights, loads)
  real = weights.kilograms.map(weight => Int(weight))
  possible = still_possible(allowed_in(batch.name), real, loads.map(tried => tried.letters()))

  answer = answer_for(batch, trials, load)
  expected = sure_answer(possible, load.letters())
  :try_next(next) = answer else {
    expect answer.sentence() == expected
    return
  }

  expect expected is none and not loads.has(next)
  expect answer_for(batch, trials.reversed(), Load.alphabetical()) == answer
  for other in possible {
    expect has_sure_load(still_possible(possible, other, [next.letters()]))
  }
}
