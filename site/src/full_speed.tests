import test_tabs { css, wait }
import ./player { advice_of, color_at, frame, full_speed, letters, load, open_deal, swap, trial }

with test_tabs

test "a balanced run gives up all the honey, and three jars within par" {
  tab = open_deal("clover", 7)
  expect tab.is_disabled("Full speed")
  trial(tab)
  swap(tab, "F", "H")
  trial(tab)
  expect advice_of(tab) == ["No wobble at all", "The drum is balanced. Take it up to full speed!"]
  full_speed(tab)
  expect advice_of(tab)
    == ["A golden run!", "You spun out 12 kg of honey after 2 trials. That's as good as it gets."]
  expect tab.name_of(css(".advice .jars")) == "3 of 3 jars"
  expect tab.name_of(frame("F")) == "F, 3 kg, top left"
  expect tab.is_disabled(frame("F"))
}

test "going over par costs a jar" {
  tab = open_deal("clover", 7)
  trial(tab)
  swap(tab, "A", "B")
  trial(tab)
  swap(tab, "F", "H")
  trial(tab)
  full_speed(tab)
  expect advice_of(tab)[1]
    == "You spun out 12 kg of honey after 3 trials. Do it in 2 for all three jars."
  expect tab.name_of(css(".advice .jars")) == "2 of 3 jars"
}

test "an unbalanced run walks off, and says which frames didn't match" {
  tab = open_deal("clover", 7)
  trial(tab)
  swap(tab, "F", "C")
  tab.click("Full speed")
  wait(1s)
  expect advice_of(tab)[0] == "Full speed…" and tab.is_disabled("Trial spin")
  wait(5s)
  expect advice_of(tab) == [
    "It walked off!",
    "These pairs didn't match: F (3 kg) and G (1 kg); D (3 kg) and H (1 kg).",
    "After trial 1 you had enough to be sure.",
  ]

  // It has gone to the right, so there's brown floor where its steel rim was on the left.
  floor = color_at(tab, -455.0, 0.0)
  expect floor.r > floor.b + 30

  tab.click("Try a new deal")
  expect letters(tab) == "ABCDEFGH" and tab.is_visible("0 trials · par 2")
  wait(1s)
  rim = color_at(tab, -455.0, 0.0)
  expect rim.r <= rim.b
}

test "a loss says when the trials weren't enough to be sure" {
  tab = open_deal("chestnut", 7)
  trial(tab)
  swap(tab, "A", "B")
  full_speed(tab)
  expect advice_of(tab)[2] == "Your trials weren't enough to be sure."
}

test "a loss names the first trial that was enough to be sure" {
  tab = open_deal("chestnut", 7)
  trial(tab)
  for (first, second) in [("A", "B"), ("C", "D")] {
    swap(tab, first, second)
    trial(tab)
  }

  swap(tab, "A", "C")
  full_speed(tab)
  expect advice_of(tab)[2] == "After trial 2 you had enough to be sure."
}

test "a win can be followed by another deal of the same batch" {
  tab = open_deal("clover", 7)
  trial(tab)
  swap(tab, "F", "H")
  full_speed(tab)
  tab.click("Deal again")
  expect tab.is_visible("Clover honey") and tab.is_visible("0 trials · par 2")
  expect letters(tab) == "ABCDEFGH" and tab.name_of(frame("F")) == "F, bottom left"
}

test "a win leads to the next batch, with a clean notebook" {
  tab = open_deal("clover", 7)
  trial(tab)
  tab.click("D weighs 3 kg")
  swap(tab, "F", "H")
  full_speed(tab)
  tab.click("On to linden")
  expect tab.is_visible("Linden honey")
  expect tab.texts(css(".weight small")) == ["0 of 4", "0 of 4"]
}

test "a win in the last batch leads only to a new deal" {
  tab = open_deal("wildflower", 0)
  trial(tab)
  expect advice_of(tab)[0] == "7.84 kg midway between D and E"
  load(tab, "AECHBFDG")
  full_speed(tab)
  expect advice_of(tab)[1]
    == "You spun out 24 kg of honey after 1 trial. That's as good as it gets."
  expect tab.texts(css(".controls button")) == ["Try a new deal"]
}

test "honey reaches the pail in a golden run, and never in a trial" {
  tab = open_deal("clover", 7)
  swap(tab, "F", "H")
  trial(tab)
  expect color_at(tab, 458.0, 458.0).b > 150
  full_speed(tab)
  pail = color_at(tab, 458.0, 458.0)
  expect pail.r > 220 and pail.b < 60
}

test "under the covers, a heavy frame has more honey than a light one" {
  tab = open_deal("clover", 7)
  tab.set_reduced_motion(true)
  swap(tab, "D", "A")
  swap(tab, "F", "E")
  trial(tab)
  tab.click("Full speed")
  wait(2.4s)

  // These are cells in the second row of D's comb, at the top, and of C's, on the right.
  expect color_at(tab, 55.0, -360.5).b < 60
  expect color_at(tab, 360.5, -55.0).b > 170
}
