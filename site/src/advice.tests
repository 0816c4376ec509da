import ./batch { Batch, Pairs }
import ./deal { Deal, Seed }
import ./drum { Slot }

// The notes always say that the last load will balance, and are either guessed or the real weights.
test "the advice says to trust notes just when they explain every trial" (
  batch: Batch,
  seed: Seed,
  swaps: List<(Slot, Slot)>,
  guessed: Pairs?,
) {
  deal = Deal(batch, seed)
  var game = Game(batch, seed)
  _ = game.trial_spin()
  for (first, second) in swaps {
    game.swap(first, second)
    _ = game.trial_spin()
  }

  game.rearrange(deal.solution)
  var notes = Notes.blank()
  for slot, frame in game.load.frames {
    notes.toggle(
      frame,
      if guessed is some(pairs) { pairs[slot % 4] } else { deal.weights.of(frame) },
    )
  }

  is_tried = game.trials.any(trial => trial.load == game.load)
  explains_all = game.trials.all(trial => notes.weights().pull(trial.load) == trial.pull)
  expect advice_for(game, notes).detail.contains("trust") == (explains_all and not is_tried)
}
