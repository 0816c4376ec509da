import ./pull { Weight }

fn spin(weights: Weights, load: Load) -> Trial { Trial { load, pull: weights.pull(load) } }

fn swapped(load: Load, first: Slot, second: Slot) -> Load {
  var changed = copy load
  changed.swap(first, second)
  changed
}

fn described(kilograms: [Weight; 8]) -> Text {
  describe(spin(Weights { kilograms }, Load.alphabetical()))
}

test "a pull is described by its size and the frames that it points at" {
  expect described([3, 1, 1, 1, 1, 1, 1, 1]) == "2.00 kg toward A"
  expect described([1, 3, 1, 1, 1, 1, 1, 3]) == "2.83 kg toward A"
  expect described([3, 1, 1, 1, 1, 1, 1, 3]) == "3.70 kg midway between A and H"
  expect described([1, 1, 4, 2, 1, 1, 1, 1]) == "3.77 kg toward C, leaning to D"
  expect described([4, 1, 1, 1, 1, 1, 1, 2]) == "3.77 kg toward A, leaning to H"
  expect described([2, 1, 1, 1, 2, 1, 1, 1]) == "No wobble at all"
}

test "no wobble is so small that it reads as zero" {
  excesses = [-4, -3, -2, -1, 0, 1, 2, 3, 4]
  for north in excesses {
    for north_east in excesses {
      for east in excesses {
        for south_east in excesses {
          pull = Pull { north, north_east, east, south_east }
          expect pull.is_balanced() or pull.arrow().length() > 0.1
        }
      }
    }
  }
}

test "every single swap is read" (
  weights: Weights,
  swaps: List<(Slot, Slot)>,
  from: Slot,
  to: Slot,
) {
  var load = Load.alphabetical()
  for (first, second) in swaps { load.swap(first, second) }
  found = compare(spin(weights, load), spin(weights, swapped(load, from, to)))
  expect (found is none) == (from == to)
}

test "a trial is compared with the latest one that's a single swap away" {
  weights = Weights { kilograms: [3, 2, 2, 1, 3, 1, 4, 4] }
  start = Load.alphabetical()
  loads = [start, swapped(start, 3, 7), swapped(start, 1, 2), swapped(swapped(start, 0, 4), 5, 6)]
  trials = loads.map(load => spin(weights, load))
  readings = [0, 1, 2, 3].map(index => match latest_comparison(trials, index) {
    some((earlier, found)) => "{earlier}: {found.sentence()}"
    none => "nothing"
  })

  expect readings
    == ["nothing", "0: H is 3 kg heavier than D.", "0: B and C weigh the same.", "nothing"]
}
