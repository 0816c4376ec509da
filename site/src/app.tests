import test_tabs { css, open_blank_tab, open_tab, role, wait }
import ./player { advice_of, color_at, frame, full_speed, letters, open_deal, swap, trial }

with test_tabs

test "the page opens on the first batch" {
  tab = open_tab("/")
  expect tab.is_visible("Clover honey")
  expect tab.is_visible("Two heavy frames hide among six light ones.")
}

test "the first game in README.md plays as it's shown" {
  tab = open_deal("clover", 7)
  expect tab.is_visible("Two heavy frames hide among six light ones.")
  trial(tab)
  expect advice_of(tab)[0] == "2.83 kg toward E"
  swap(tab, "F", "H")
  trial(tab)
  expect advice_of(tab)[0] == "No wobble at all"
  expect tab.texts(css(".log .comparison")) == ["F is 2 kg heavier than H."]
  full_speed(tab)
  expect advice_of(tab)
    == ["A golden run!", "You spun out 12 kg of honey after 2 trials. That's as good as it gets."]
  expect tab.is_visible("Clover, best 3 of 3 jars")
}

test "sound can be turned off in the middle of a spin, and stays off" {
  tab = open_deal("clover", 7)
  expect tab.attribute("Sound", "aria-pressed") == "true"
  tab.click("Trial spin")
  tab.click("Sound")
  tab.reload()
  expect tab.attribute("Sound", "aria-pressed") == "false"
}

test "letters pick frames, Escape puts one back, and S spins" {
  tab = open_deal("clover", 7)
  for key in ["a", "escape", "f", "h", "ctrl+c", "s", "a", "b"] { tab.press(key) }
  wait(3.5s)
  expect letters(tab) == "ABCDEHGF"
  expect advice_of(tab)[0] == "No wobble at all"
}

test "the help's pictures match their captions, and keys don't reach the drum behind it" {
  tab = open_deal("clover", 7)
  tab.press("?")
  expect tab.is_visible(role(:dialog, "How to play"))
  tips = [1, 2].map(n => tab.attribute(css("figure:nth-child({n}) .loop"), "points") else "")
  expect tips[0].split(' ').list()[30] == "0.0,-25.3"
  expect tips[1].split(' ').list()[30] == "25.3,-25.3"
  expect tab.count(css("figure:nth-child(3) .steady")) == 1

  for key in ["a", "b", "escape"] { tab.press(key) }
  expect not tab.is_visible(role(:dialog, "How to play"))
  expect letters(tab) == "ABCDEFGH"
}

test "the help explains Undo and its key" {
  tab = open_deal("clover", 7)
  tab.press("?")
  expect tab.texts(css("dialog li"))[1]
    == "Undo takes back a swap, “Load again” or “Load it”, for free, as far as the last 50. Trials and hints stay. U does the same, with Shift or without."
}

test "the help explains the hints, and its arrows match their caption" {
  tab = open_deal("clover", 7)
  tab.press("?")
  for hint in ["Read this loop", "Ask the beekeeper", "The price."] {
    expect tab.is_visible(css("dialog b", text: hint))
  }

  expect tab.texts(css(".tugs-of-war p")) == [
    "A is 3 kg heavier than E.",
    "B and F weigh the same.",
    "C is 2 kg heavier than G.",
    "D is 1 kg heavier than H.",
  ]

  // These are the colors of A, C and D. A kilogram is 9.5 units, and the fourth point is the tip.
  tips = ["#bf3b2f", "#5c7a1c", "#13796c"].map(color => {
    points = tab.attribute(css(".tug[fill='{color}']"), "points") else ""
    "{points.split(' ').list()[3]}"
  })

  expect tips == ["0.0,-28.5", "19.0,-28.5", "25.7,-21.8"] and tab.count(css(".tug")) == 3
  expect (tab.attribute(css(".tugs-of-war .loop"), "points") else "").contains(" 25.7,-21.8 ")
}

test "a whole game can be played by touch on a small phone, and nothing spills sideways" {
  tab = open_blank_tab()
  tab.add_touch_screen()
  tab.resize(340, 640)
  tab.set_frame_rate(5)
  tab.visit("/?batch=clover&deal=7")
  tab.tap("Trial spin")
  wait(3.5s)
  for target in [frame("F"), frame("H"), "Full speed"] { tab.tap(target) }
  wait(8s)
  expect advice_of(tab)[0] == "A golden run!"
  expect not tab.overflows_horizontally(css("html"))
}

test "with reduced motion the basket stays still, and the trial is still drawn" {
  tab = open_deal("clover", 7)
  tab.set_reduced_motion(true)
  tab.click("Trial spin")
  wait(1s)

  // This is beside the letter on A's red tag.
  expect color_at(tab, -27.0, -345.0).g < 80
  wait(2.5s)
  expect advice_of(tab)[0] == "2.83 kg toward E"
}

test "clicking and typing at random breaks nothing" {
  set_time_limit(120s)
  open_deal("wildflower", 7).run_random_steps(60)
}
