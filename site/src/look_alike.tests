import test_tabs { BrowserTab, css, wait }
import ./batch { Batch }
import ./deal { Deal }
import ./drum { Frame }
import ./layout
import ./player { frame, full_speed, open_deal, read_loop, swap, tally_of, trial }
import ./vector { Vector }

with test_tabs

// Each has a browser of its own, and they share a clock.
fn open_apart(batch: Str, seeds: [Int]) -> List<BrowserTab> {
  seeds.map(seed => open_deal(batch, seed, browser: "deal {seed}"))
}

// The text and the labels, and then the shapes and the classes that might give a weight away.
fn words_of(tab: BrowserTab) -> List<Text> {
  var seen = tab.screen().lines().map(line => "{line}")
  for shown in Frame.all {
    for name in ["aria-label", "aria-description", "title", "class", "style"] {
      seen.push(tab.attribute(frame(shown.letter), name) else "")
    }
  }

  seen.push(tab.name_of(css("canvas")))
  seen.push(tab.title())
  seen
}

// The colors at each frame's tag, cover, edge and chip, and at a ring of points on the chart.
fn colors_of(tab: BrowserTab) -> List<Text> {
  canvas = tab.bounding_box(css("canvas"))
  middle = Vector { x: canvas.width, y: canvas.height } / 2.0
  scale = min(canvas.width, canvas.height) / layout.scene_size
  var seen = List<Text>()
  for slot in 0..8 {
    center = layout.slot_center(slot)
    on_frame = [Vector { x: 55.0, y: -35.0 }, Vector { x: -55.0, y: 24.0 }, Vector { x: 86.0 }]
    points = on_frame.map(point => center + point.turned(layout.slot_turns(slot)))
      + [center + Vector { x: -27.0 }, center + Vector { x: -40.0, y: 48.0 }, center * 0.3]
    for point in points {
      pixel = middle + point * scale
      color = tab.color_at(css("canvas"), pixel.x, pixel.y)
      seen.push("slot {slot}: {color.r} {color.g} {color.b}")
    }
  }

  seen
}

fn expect_alike(tabs: [BrowserTab]) {
  expect words_of(tabs[0]) == words_of(tabs[1])
  expect colors_of(tabs[0]) == colors_of(tabs[1])
}

test "before a trial, two deals of a batch look the same" {
  (batch, seeds) = each(("clover", [7, 999_999]), ("linden", [0, 7]), ("lavender", [0, 7]))
  tabs = open_apart(batch, seeds)
  wait(1s)
  expect_alike(tabs)
}

// Every frame's weight differs between the two deals of a pair, but their first trials agree.
test "two deals whose trials agree look the same until full speed" {
  set_time_limit(120s)
  (batch, seeds) = each((Batch.chestnut, [52, 90]), (Batch.wildflower, [17, 156]))
  weights = seeds.map(seed => Deal(batch, seed).weights)
  expect Frame.all.all(shown => weights[0].of(shown) != weights[1].of(shown))

  tabs = open_apart(batch.name, seeds)
  wait(1s)
  expect_alike(tabs)

  // This is the middle of a spin, and then its end.
  for tab in tabs { tab.click("Trial spin") }
  wait(1.5s)
  expect_alike(tabs)
  wait(2s)
  expect_alike(tabs)

  // A swap straight across the drum can't tell them apart.
  for tab in tabs {
    for target in ["A weighs 4 kg", "C weighs 1 kg"] { tab.click(target) }
    swap(tab, "A", "E")
    trial(tab)
  }

  expect_alike(tabs)

  // Nor can a hint of either kind.
  for tab in tabs {
    read_loop(tab, 2)
    tab.click("Ask the beekeeper")
    expect tally_of(tab).starts_with("2 trials + 2 hints")
  }

  wait(1s)
  expect_alike(tabs)

  // A trial of this load could, but none is made.
  for tab in tabs {
    swap(tab, "A", "B")
    tab.click(frame("C"))
  }

  wait(1s)
  expect_alike(tabs)

  // The same questions do see a difference once the covers are off.
  for tab in tabs { full_speed(tab) }
  expect words_of(tabs[0]) != words_of(tabs[1]) and colors_of(tabs[0]) != colors_of(tabs[1])
}
