import test_tabs { css, wait }
import ./player {
  advice_of, color_at, confirm_rub_out, frame, letters, open_deal, read_loop, swap, tally_of, trial,
}

with test_tabs

test "a trial says how hard the drum pulled and which way, once it has stopped" {
  tab = open_deal("clover", 7)
  expect tab.is_visible("0 trials · par 2")
  tab.click("Trial spin")
  wait(1s)
  expect advice_of(tab) == ["Spinning…", "Watch the pen on the chart."]
  expect tab.is_visible("0 trials · par 2")
  wait(2s)
  expect advice_of(tab)[0] == "2.83 kg toward E"
  expect tab.is_visible("1 trial · par 2")
}

test "the loop on the chart reaches as far as the pull, and only on that side" {
  tab = open_deal("clover", 7)
  trial(tab)

  // A kilogram is 56 units on clover's chart, so the tip is 158 below the hub.
  expect color_at(tab, -10.0, 90.0).b < 120 and color_at(tab, -8.0, 130.0).b < 120

  // The trial's number is just beyond the tip, and the rest is bare paper.
  expect color_at(tab, -11.0, 182.0).r < 200
  for (x, y) in [(-10.0, 211.0), (-10.0, -90.0), (90.0, 10.0), (-90.0, 10.0)] {
    expect color_at(tab, x, y).b > 230
  }

  // Now the heavy frames are at the right and the bottom right, and the old loop has faded.
  swap(tab, "F", "C")
  trial(tab)
  expect color_at(tab, 130.0, 54.0).b < 120 and color_at(tab, -10.0, 90.0).b > 200
}

test "one swap between trials weighs the two frames" {
  tab = open_deal("clover", 7)
  trial(tab)
  swap(tab, "F", "A")
  expect advice_of(tab)[0] == "This load hasn't been tried"
  trial(tab)
  expect advice_of(tab) == [
    "1.53 kg midway between B and C",
    "That's one swap from trial 1, and the change shows that F is 2 kg heavier than A.",
  ]
}

test "pairs that wobbled get just that advice in other slots, whatever the notes say" {
  tab = open_deal("clover", 7)
  trial(tab)
  swap(tab, "A", "E")
  warning: List<Text> = ["This load hasn't been tried", "These pairs wobbled in trial 1."]
  expect advice_of(tab) == warning
  for target in ["D weighs 3 kg", "H weighs 3 kg"] {
    tab.click(target)
    expect advice_of(tab) == warning
  }

  tab.click("Rub out")
  confirm_rub_out(tab)
  swap(tab, "A", "B")
  expect advice_of(tab)[1] == "Give it a trial spin, or go to full speed if you're sure."
}

test "spinning the same load again, or pressing twice, counts once" {
  tab = open_deal("clover", 7)
  tab.double_click("Trial spin")
  wait(3s)
  trial(tab)
  expect tab.is_visible("1 trial · par 2")
}

test "full speed does nothing before the first trial has stopped" {
  tab = open_deal("clover", 7)
  swap(tab, "F", "H")
  tab.fire_event("Full speed", "click")
  expect advice_of(tab)[0] == "Which frames are heavy?"
  tab.click("Trial spin")
  tab.fire_event("Full speed", "click")
  wait(3.5s)
  expect advice_of(tab)[0] == "No wobble at all"
  tab.fire_event("Full speed", "click")
  expect advice_of(tab)[0] == "Full speed…"
}

test "a dimmed button's tip says why it's dimmed" {
  tab = open_deal("clover", 7)
  buttons = ["Full speed", "Ask the beekeeper"]
  for button in buttons {
    expect tab.attribute(button, "data-tip") == "Make a trial spin first"
  }

  trial(tab)
  for button in buttons { expect tab.attribute(button, "data-tip") is none }
  expect advice_of(tab)[1]
    == "The loop points to the heavy side. Pick two frames, or drag one, to swap them."

  swap(tab, "F", "H")
  trial(tab)
  expect tab.attribute("Ask the beekeeper", "data-tip") == "This load had no wobble"
}

test "frames can't be moved while the drum spins, and a chosen one is put back" {
  tab = open_deal("clover", 7)
  tab.click(frame("A"))
  tab.click("Trial spin")
  expect tab.is_disabled(frame("B"))
  wait(3s)
  tab.click(frame("B"))
  expect letters(tab) == "ABCDEFGH"
}

test "on a phone, a long count leaves the title on one line" {
  tab = open_deal("wildflower", 0)
  tab.resize(1280, 720)
  one_line = tab.bounding_box(css(".batch h2")).height
  tab.resize(390, 844)
  for other in ["B", "C", "D"] {
    trial(tab)
    swap(tab, "A", other)
  }

  for number in [1, 2] { read_loop(tab, number) }
  expect tally_of(tab) == "3 trials + 2 hints · par 4"
  for (width, height) in [(390, 844), (340, 640), (667, 375)] {
    tab.resize(width, height)
    expect tab.bounding_box(css(".batch h2")).height == one_line
    expect not tab.overflows_horizontally(css(".batch"))
      and not tab.overflows_horizontally(css("html"))
  }
}
