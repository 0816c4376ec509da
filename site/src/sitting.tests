import ./drum { Frame, Slot }

test "a sitting reads back as it was saved" (
  batch: Batch,
  seed: Seed,
  swaps: List<(Slot, Slot)>,
  marked: Frame,
) {
  var sitting = Sitting(batch, seed)
  sitting.notes.toggle(marked, 3)
  for (first, second) in swaps {
    _ = sitting.game.trial_spin()
    sitting.game.swap(first, second)
  }

  expect json.try_decode<Sitting>(json.encode(sitting)) == sitting
}

test "a saved game that breaks a rule isn't read" {
  var sitting = Sitting(:clover, 7)
  _ = sitting.game.trial_spin()
  text = json.encode(sitting)
  (good, bad) = each(
    (`"a","b"`, `"a","a"`),
    (`"north":0`, `"north":1`),
    (`"testing"`, `"harvested"`),
    (`[1,1,1,3`, `[1,1,1,2`),
  )

  expect text.contains(good)
  expect json.try_decode<Sitting>(text.replace(good, bad)) is none
}
