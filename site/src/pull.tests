fn vector_of(kilograms: [Weight; 8]) -> Vector {
  Weights { kilograms }.pull(Load.alphabetical()).vector()
}

test "one heavy frame pulls straight toward its slot" {
  expect vector_of([3, 1, 1, 1, 1, 1, 1, 1]) == Vector { y: -2.0 }
  expect vector_of([1, 1, 1, 1, 1, 1, 4, 1]) == Vector { x: -3.0 }
}

test "heavy frames that are opposite hide each other" {
  expect Weights { kilograms: [5, 1, 2, 1, 5, 1, 2, 1] }.pull(Load.alphabetical()).is_balanced()
}

test "a load that very nearly cancels still isn't balanced" {
  kilograms: [Weight; 8] = [4, 1, 1, 3, 1, 3, 1, 1]
  expect vector_of(kilograms).length().is_near(0.1716, 0.0001)
  expect not Weights { kilograms }.pull(Load.alphabetical()).is_balanced()
}

test "the vector is what sines and cosines give" (weights: Weights, swaps: List<(Slot, Slot)>) {
  var load = Load.alphabetical()
  for (first, second) in swaps { load.swap(first, second) }

  var total = Vector {}
  for slot, frame in load.frames {
    total += Vector.toward(F64(slot) / 8.0) * F64(weights.of(frame))
  }

  expect (weights.pull(load).vector() - total).length() < 0.000001
}
