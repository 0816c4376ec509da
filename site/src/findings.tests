import math { tau }
import ./pull { Weight }
import ./samples { every_pull }

fn spin(weights: Weights, load: Load) -> Trial { Trial { load, pull: weights.pull(load) } }

fn described(kilograms: [Weight; 8]) -> Text {
  describe(spin(Weights { kilograms }, Load.alphabetical()))
}

test "a pull is described by its size and the frames that it points at" {
  expect described([3, 1, 1, 1, 1, 1, 1, 1]) == "2.00 kg toward A"
  expect described([1, 3, 1, 1, 1, 1, 1, 3]) == "2.83 kg toward A"
  expect described([3, 1, 1, 1, 1, 1, 1, 3]) == "3.70 kg midway between A and H"
  expect described([1, 1, 4, 2, 1, 1, 1, 1]) == "3.77 kg toward C, leaning to D"
  expect described([4, 1, 1, 1, 1, 1, 1, 2]) == "3.77 kg toward A, leaning to H"
  expect described([2, 1, 1, 1, 2, 1, 1, 1]) == "No wobble at all"
}

// Finds the words without any angle, from how hard the drum pulls along each slot's own direction.
fn plain_words(excesses: [Int; 4], letters: Str) -> Text {
  along = List.filled_by(8, slot => {
    var total = 0.0
    for i, excess in excesses { total += F64(excess) * (F64(slot - i) * tau / 8.0).cos() }
    total
  })

  ranked = [0, 1, 2, 3, 4, 5, 6, 7].sorted_by(slot => -along[slot])
  (near, next) = (letters[ranked[0]..=ranked[0]], letters[ranked[1]..=ranked[1]])
  size = along[0].hypot(along[2]).to_fixed(2)
  if size == "0.00" { return "No wobble at all" }
  if along[ranked[0]].is_near(along[ranked[1]], 1e-9) {
    return "{size} kg midway between {min(near, next)} and {max(near, next)}"
  }

  if along[ranked[1]].is_near(along[ranked[2]], 1e-9) { return "{size} kg toward {near}" }
  "{size} kg toward {near}, leaning to {next}"
}

test "every pull that there can be is put in the right words" {
  load = Load.alphabetical().swapped(0, 5).swapped(1, 3).swapped(2, 7)
  for pull in every_pull() {
    expect describe(Trial { load, pull })
      == plain_words([pull.north, pull.north_east, pull.east, pull.south_east], "FDHBEAGC")
  }
}

test "a comparison's sentence names the heavier frame first" {
  sentences = [-4, -1, 0, 1, 4].map(difference => {
    Comparison { first: :c, second: :g, difference }.sentence()
  })

  expect sentences == [
    "G is 4 kg heavier than C.", "G is 1 kg heavier than C.", "C and G weigh the same.",
    "C is 1 kg heavier than G.", "C is 4 kg heavier than G.",
  ]
}

test "no wobble is so small that it reads as zero" {
  for pull in every_pull() { expect pull.is_balanced() or pull.vector().length() > 0.1 }
}

test "every single swap gives a comparison" (
  weights: Weights,
  swaps: List<(Slot, Slot)>,
  from: Slot,
  to: Slot,
) {
  var load = Load.alphabetical()
  for (first, second) in swaps { load.swap(first, second) }
  found = compare(spin(weights, load), spin(weights, load.swapped(from, to)))
  expect (found is none) == (from == to)
}

test "a trial is compared with each earlier one that's a single swap away" {
  weights = Weights { kilograms: [3, 2, 2, 1, 3, 1, 4, 4] }
  start = Load.alphabetical()
  loads = [
    start,
    start.swapped(3, 7),
    start.swapped(1, 2),
    start.swapped(0, 4).swapped(5, 6),
    start.swapped(1, 2).swapped(3, 7),
  ]
  trials = loads.map(load => spin(weights, load))
  found_in_log = [0, 1, 2, 3, 4].map(index => {
    comparisons(trials, index).map(((earlier, found)) => "{earlier}: {found.sentence()}").join(" ")
  })

  expect found_in_log == [
    "",
    "0: H is 3 kg heavier than D.",
    "0: B and C weigh the same.",
    "",
    "2: H is 3 kg heavier than D. 1: B and C weigh the same.",
  ]
}
