test "a deal has the weights that its batch announces" (batch: Batch, seed: Seed) {
  kilograms = Deal(batch, seed).weights.kilograms
  expect kilograms.has(1)
  for weight in lightest..=heaviest {
    dealt = kilograms.count(other => other == weight)
    expect dealt % 2 == 0
    if batch.frames_weighing(weight) is some(announced) { expect dealt == announced }
  }
}

test "every place for clover's two heavy frames comes up, unless it's already balanced" {
  var seen = Set<[Weight; 8]>()
  for seed in 0..400 { seen.add(Deal(:clover, seed).weights.kilograms) }

  // There are 28 ways to choose two slots, and four of those are opposite.
  expect seen.size == 24
}

fn dealt(batch: Batch, seed: Seed) -> Text {
  Deal(batch, seed).weights.kilograms.map(weight => "{weight}").join("")
}

// Links are out in the world, so these must never change. test/every_deal.stet covers the rest.
test dealt {
  :clover, 7           => "11131311"
  :clover, 999_999     => "31111311"
  :linden, 0           => "13331131"
  :linden, 7           => "11313313"
  :lavender, 0         => "22221331"
  :lavender, 7         => "12212332"
  :chestnut, 7         => "32213144"
  :chestnut, 999_999   => "21332414"
  :wildflower, 0       => "22445511"
  :wildflower, 7       => "41411221"
  :wildflower, 999_999 => "11133122"
}
