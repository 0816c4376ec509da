import ./findings
import ./game { Trial }
import ./pull { Weight, Weights }

fn third_load() -> Load { Load.alphabetical().swapped(4, 6).swapped(5, 7) }

// What the log says of the first few of the three loads.
fn words_for(kilograms: [Weight; 8], trial_count: Int) -> List<Text> {
  loads = [Load.alphabetical(), Load.alphabetical().linked(), third_load()]
  loads[..trial_count].map(load => {
    findings.describe(Trial { load, pull: Weights { kilograms }.pull(load) })
  })
}

// Whether a player who knows only the batch's riddle would have to allow for these weights.
fn fits_riddle(batch: Batch, kilograms: [Weight; 8]) -> Bool {
  for weight in 1..=5 {
    count = kilograms.count(other => other == weight)
    if count % 2 != 0 or count != (batch.frames_weighing(weight) else count) { return false }
  }

  kilograms.has(1)
}

test "the log's rounded words single out the weights within par, for all that a riddle allows" {
  set_time_limit(120s)
  (batch, possible) = each(
    (Batch.clover, 28),
    (Batch.linden, 70),
    (Batch.lavender, 420),
    (Batch.chestnut, 2520),
    (Batch.wildflower, 18_145),
  )

  var logs = Set<List<Text>>(), tried = 0
  var kilograms: [Weight; 8] = [1; 8]
  for number in 0..390_625 {
    var digits = number
    for i in 0..8 {
      kilograms[i] = 1 + digits % 5
      digits /= 5
    }

    if fits_riddle(batch, kilograms) {
      tried += 1
      logs.add(words_for(kilograms, min(batch.par, 3)))
    }
  }

  expect tried == possible and logs.size == possible
}

test "in wildflower, one trial's words can be the same for different pulls, and so can two's" {
  expect words_for([5, 1, 4, 4, 3, 1, 3, 5], 1) == ["2.72 kg toward A, leaning to B"]
  expect words_for([5, 4, 3, 4, 1, 3, 5, 1], 1) == ["2.72 kg toward A, leaning to B"]
  expect words_for([2, 4, 4, 1, 1, 2, 4, 4], 2) == words_for([4, 2, 5, 1, 1, 4, 2, 5], 2)
}

test "the notebook tells apart pulls whose words are the same" {
  var notes = Notes.blank()
  guessed: [Weight; 8] = [5, 1, 4, 4, 3, 1, 3, 5]
  for i, frame in Frame.all { notes.toggle(frame, guessed[i]) }
  load = Load.alphabetical()
  expect notes.fit(Trial { load, pull: Weights { kilograms: guessed }.pull(load) })
  expect not notes.fit(Trial {
    load,
    pull: Weights { kilograms: [5, 4, 3, 4, 1, 3, 5, 1] }.pull(load),
  })
}
