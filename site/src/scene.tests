import ./batch { Batch }
import ./deal { Seed }
import ./drum { Load, Slot }

fn after_one_swap() -> Game {
  var game = Game(:chestnut, 7)
  _ = game.trial_spin()
  game.swap(1, 6)
  _ = game.trial_spin()
  game
}

test "the chart has room for every trial" (batch: Batch, seed: Seed, swaps: List<(Slot, Slot)>) {
  var game = Game(batch, seed)
  for (first, second) in swaps {
    game.swap(first, second)
    pull = game.trial_spin()
    expect pull.vector().length() < F64(reach_for(game, none))
  }
}

test "the chart has room for the arrows of a loop that's been read" (
  batch: Batch,
  seed: Seed,
  swaps: List<(Slot, Slot)>,
) {
  var game = Game(batch, seed)
  for (first, second) in swaps {
    game.swap(first, second)
    pull = game.trial_spin()
    game.read_loop(game.current_trial() else panic("it has just been tried"))
    chart = chart_for(game, Notes.blank(), none)
    expect chart.arrows.is_empty() == pull.is_balanced()
    expect chart.arrows.all(arrow => arrow.to.length() < F64(chart.reach))
  }
}

test "the chart zooms out for arrows that swing out past their loop, and stays there" {
  var game = Game(:wildflower, 0)
  game.swap(3, 7)

  // The loop's tip is 3.25 kg out, but the second arrow's is 5.54.
  _ = game.trial_spin()
  expect chart_for(game, Notes.blank(), none).reach == 4
  game.read_loop(0)
  expect chart_for(game, Notes.blank(), none).reach == 6
  game.swap(0, 1)
  expect chart_for(game, Notes.blank(), none).reach == 6
}

test "the chart zooms out for a strong pull as soon as it's being drawn" {
  game = Game(:wildflower, 7)
  expect reach_for(game, none) == 4
  expect reach_for(game, Spin { run: :trial, pull: Vector { x: 8.0 } }) == 9
}

test "the change line starts at the trial that's one swap away" {
  chart = chart_for(after_one_swap(), Notes.blank(), none)
  expect chart.current?.number == 2
  expect chart.others.map(trace => trace.number else 0) == [1]
  from = chart.change_from else panic("there's no change line")
  expect (from - Vector { x: -3.414, y: -2.828 }).length() < 0.001
}

test "a load that hasn't been tried has no loop of its own" {
  var game = after_one_swap()
  game.swap(0, 2)
  chart = chart_for(game, Notes.blank(), none)
  expect chart.current is none and chart.predicted is none and chart.others.size == 2
}

test "old loops drop off the chart, apart from the one that the change line starts at" {
  var game = Game(:chestnut, 7)
  _ = game.trial_spin()
  for slot in 1..=7 {
    game.rearrange(Load.alphabetical())
    game.swap(0, slot)
    _ = game.trial_spin()
  }

  chart = chart_for(game, Notes.blank(), none)
  expect chart.others.map(trace => trace.number else 0) == [1, 4, 5, 6, 7]
}

test "a loss shows the arrows for free" {
  var game = Game(:chestnut, 7)
  _ = game.trial_spin()
  _ = game.run_at_full_speed()
  chart = chart_for(game, Notes.blank(), motion.finale(game))
  expect chart.arrows.map(arrow => arrow.heavier) == [:b, :g, :h] and game.hint_count() == 0
}
