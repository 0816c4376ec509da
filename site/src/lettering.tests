import test_tabs { wait }
import ./batch { Batch }
import ./deal { Seed }
import ./drum { Load, Slot }
import ./game { Game, Trial }
import ./notes { Notes }
import ./player { color_at, open_deal, swap, trial }
import ./samples { pulls_of }
import ./scene { Trace }
import ./tugs

// This tries points along the middle of each tag.
fn are_apart(one: Tag, other: Tag) -> Bool {
  parts = [-1.0, -0.5, 0.0, 0.5, 1.0]
  parts.all(here => parts.all(there => {
    gap = one.center - other.center + Vector { x: here * one.stretch - there * other.stretch }
    gap.length() >= one.radius + other.radius - 0.001
  }))
}

fn expect_readable(chart: Chart, size: Int) {
  lettering = Lettering(chart, size)
  expect lettering.scale.size >= 1
  expect lettering.numbers.size == chart.others.size + if chart.current is none { 0 } else { 1 }
  tags = lettering.scale + lettering.numbers.map(number => number.tag)
  for i, tag in tags { expect tags[..i].all(other => are_apart(tag, other)) }

  for number in lettering.numbers {
    expect number.tag.center.length() + number.tag.radius < 250.0
  }
}

type LetterSize = Int where 22 <= it <= 42

test "no number or label hides another, in any game" (
  batch: Batch,
  seed: Seed,
  swaps: List<(Slot, Slot)>,
  size: LetterSize,
) {
  var game = Game(batch, seed)
  for (first, second) in swaps {
    game.swap(first, second)
    _ = game.trial_spin()
    game.read_loop(game.trials.size - 1)
    expect_readable(scene.chart_for(game, Notes.blank(), none), size)
  }
}

test "there's room for a full chart of three-digit trials that all have the same pull" {
  set_time_limit(120s)
  size = each(22, 32, 42)
  for pull in pulls_of([-4, -2, 0, 2, 4]) {
    arrows = tugs.arrows_for(Trial { load: Load.alphabetical(), pull })
    farthest = arrows.map(arrow => arrow.to.length()).max() else 0.0
    chart = Chart {
      reach: (farthest * 1.08).ceil().to_int_clamped(low: 4),
      current: Trace { number: 500, tip: pull.vector() },
      others: List.filled_by(6, i => Trace { number: 494 + i, tip: pull.vector() }),
      arrows,
    }

    expect_readable(chart, size)
  }
}

test "the letters are 12 pixels tall or more on a phone" {
  pixels = each(300, 320, 340, 390, 430, 742)
  expect F64(size_for(pixels) * pixels) / 1020.0 >= 12.0
}

test "the scale steps aside for a loop" {
  turns = each(1.0 / 16.0, 0.75)
  chart = Chart { reach: 4, current: Trace { number: 1, tip: Vector.toward(turns) * 3.0 } }
  scale = Lettering(chart, 22).scale
  expect scale.map(tag => tag.text) == ["1 kg", "2 kg", "3 kg", "4 kg"]
  expect scale[1].center.length().is_near(112.0, 0.001)
  expect scale[1].center.turns().is_near(1.0 / 16.0, 0.001) == (turns == 0.75)
}

test "the scale doesn't settle inside a loop that's wider than its labels" {
  others = [15.0, 7.0, 9.0].map(side => Trace { number: 1, tip: Vector.toward(side / 16.0) * 7.8 })
  scale = Lettering(Chart { reach: 10, others }, 22).scale
  expect scale[0].center.turns().is_near(1.0 / 16.0, 0.001)
}

test "two trials with the same pull both have their numbers painted" with test_tabs {
  tab = open_deal("clover", 7)
  trial(tab)

  // These two weigh the same.
  swap(tab, "A", "E")
  trial(tab)
  wait(1s)

  // The current trial's is just beyond the tip, and the faded one is beside it.
  (current, faded) = (color_at(tab, -19.0, 183.0), color_at(tab, 64.0, 170.0))
  expect (current.r, current.g, current.b) == (180, 80, 10)
  expect (faded.r, faded.g, faded.b) == (148, 118, 74)
}
