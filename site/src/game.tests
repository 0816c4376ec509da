fn clover() -> Game { Game(:clover, 7) }

test "a trial records the load and its pull, and a repeat isn't counted" {
  var game = clover()
  pull = Pull { north: 0, north_east: -2, east: 0, south_east: 2 }
  expect game.trial_spin() == pull
  game.swap(0, 1)
  expect game.current_trial() is none
  game.swap(0, 1)
  expect game.trial_spin() == pull
  expect game.trials == [Trial { load: Load.alphabetical(), pull }]
  expect game.revealed() is none
}

test "a balanced run is harvested, and then nothing moves" {
  var game = clover()
  game.swap(5, 7)
  expect game.run_at_full_speed().is_balanced()
  game.swap(0, 3)
  game.undo()
  _ = game.trial_spin()
  expect game.stage == :harvested and game.jars() == 3
  expect game.load.letters() == "ABCDEHGF" and game.trials.is_empty()
}

test "an unbalanced run walks off, and shows the weights" {
  var game = clover()
  _ = game.run_at_full_speed()
  expect game.stage == :walked_off and game.jars() == 0
  expect game.revealed()?.weights.kilograms == [1, 1, 1, 3, 1, 3, 1, 1]
}

test "Undo goes back through the last 50 moves, newest first, and no further" {
  count = each(0, 49, 50, 51, 120)
  var game = clover(), loads: List<Load> = [game.load]
  for move in 0..count {
    game.swap(move % 7, 7)
    loads.push(game.load)
  }

  for back in 1..=min(count, 50) {
    expect game.can_undo()
    game.undo()
    expect game.load == loads[count - back]
  }

  expect not game.can_undo()
  game.undo()
  expect game.load == loads[max(count - 50, 0)]
}

test "every deal can be won" (batch: Batch, seed: Seed) {
  var game = Game(batch, seed)
  expect not game.trial_spin().is_balanced()
  game.rearrange(game.deal.solution)
  _ = game.run_at_full_speed()
  expect game.stage == :harvested
}

expect [0, 2, 3, 5, 6, 40].map(spent => jars_for_win(:clover, spent, false)) == [3, 3, 2, 2, 1, 1]
expect [2, 5, 6].map(spent => jars_for_win(:clover, spent, true)) == [2, 2, 1]
expect [4, 5, 7, 8].map(spent => jars_for_win(:wildflower, spent, false)) == [3, 2, 2, 1]
expect Batch.all.map(batch => batch.par) == [2, 2, 3, 3, 4]
