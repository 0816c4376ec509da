test "a deal has the weights that its batch announces" (batch: Batch, seed: Seed) {
  kilograms = Deal(batch, seed).weights.kilograms
  expect kilograms.has(1)
  for weight in lightest..=heaviest {
    dealt = kilograms.count(other => other == weight)
    expect dealt % 2 == 0
    if batch.frames_weighing(weight) is some(announced) { expect dealt == announced }
  }
}

test "every place for clover's two heavy frames comes up, unless it's already balanced" {
  var seen = Set<[Weight; 8]>()
  for seed in 0..400 { seen.add(Deal(:clover, seed).weights.kilograms) }

  // There are 28 ways to choose two slots, and four of those are opposite.
  expect seen.size == 24
}
